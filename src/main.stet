// Lullaby with Floorboards: the floor creaks out a message, and a parent rhymes it away.
import cli
import io
import ./story

// Carry a sleeping child down a talkative hallway. Press Enter to take each step.
data Options {
  seed: Int?,  // the same number gives the same lullaby (default: a random one)
}

Options is cli.Cli { seed as "--seed N" }

// A seed that's drawn at random is kept short enough to copy from the title.
const random_seed_count = 1_000_000

// Prints the pages, and waits for a line before each but the first. Once the input has ended or
// failed, it prints the rest without waiting, so that the child is never left in the hall. Returns
// the failure, if there was one.
fn walk(pages: [Text]) -> io.Error? {
  claim io.printed() == pages.flat_map(page => "{page}\n".bytes)

  var input = io.stdin(), is_waiting = true, failure: io.Error? = none
  for index, page in pages {
    if index > 0 and is_waiting {
      line = input.read_line() catch e {
        failure = e
        none
      }

      is_waiting = line is not none
    }

    Console.print(page)
  }

  failure
}

fn main() -> u8 {
  options = cli.read<Options>("lullaby") catch e { return cli.report(e) }
  seed = options.seed else Random.below(random_seed_count)
  if walk(story.pages(seed)) is some(failure) { return io.report(1, "lullaby: {failure}") }

  0
}
