// The walk down the hall: a page is printed for each press of Enter.
import io

// Counts the ends of lines and keeps nothing else, so that no line is too long to hold in memory.
type Keyboard { input: io.Reader, unused_enters: Size = 0 }

// Returns false if the input ends first.
fn Keyboard.wait_for_enter(edit self) -> Bool {
  while @unused_enters == 0 {
    typed = @input.next() else return false
    @unused_enters = typed.count(byte => byte == '\n')
  }

  @unused_enters -= 1
  true
}

// Prints the pages, and waits for a line before each but the first. Once the input has ended or
// failed, it prints the rest without waiting, so that the child is never left in the hall. Returns
// the failure, if there was one.
fn walk(pages: [Text]) -> io.Error? {
  claim never panics
  claim io.printed() == pages.flat_map(page => "{page}\n".bytes)

  var keyboard = Keyboard { input: io.stdin() }, is_waiting = true, failure: io.Error? = none
  for index, page in pages {
    if index > 0 and is_waiting {
      is_waiting = keyboard.wait_for_enter() catch e {
        failure = e
        false
      }
    }

    Console.print(page)
  }

  failure
}

// Returns the exit code.
pub fn walk_and_report(pages: [Text]) -> u8 {
  if walk(pages) is some(failure) { io.report(1, "lullaby: {failure}") } else { 0 }
}
