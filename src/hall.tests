import system { FakeDisk }
import ./story

// Gives a number of Enters, one at a time, and then fails.
type DyingKeyboard { enters_left: Size }

DyingKeyboard is Stdin {
  fn read(edit self, _max_bytes: Int) -> Stdin.read {
    if @enters_left == 0 { return :failed(:other) }
    @enters_left -= 1
    :ok(['\n'])
  }

  fn read_into(edit self, edit into: [u8]) -> Stdin.read_into {
    if @read(1) is :failed(reason) { return :failed(reason) }
    into[0] = '\n'
    :ok(1)
  }

  fn open_file(self) -> Stdin.open_file { :stream }
  fn stat_file(self) -> Stdin.stat_file { :stream }
}

test "input that fails at any step is reported, once the child is in the crib"
    with Disk = FakeDisk.new() {
  pages = story.pages(7)
  enters = each(0..pages.size)
  with Stdin = DyingKeyboard { enters_left: enters } {
    is_reported = walk(pages) is not none
    expect is_reported == (enters < pages.size - 1)
  }

  expect Console.print.calls.size == pages.size
}
