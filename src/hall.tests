import system { FakeDisk }
import tasks
import server/scenarios { CommandResult, run_command, start_command }
import ./main { printed, with_tool }
import ./story

test "each Enter takes one step, and the last lays the child down" with scenarios {
  pages = story.pages(7)
  with_tool(() => {
    process = start_command("--seed 7")
    for shown in 1..pages.size {
      _ = tasks.sleep(1m)
      expect process.stdout() == printed(pages[..shown]) and process.exit_code() is none
      process.type_text("\n")
    }

    expect process.wait_for_exit(1s) == 0
    expect process.stdout() == printed(pages)
  })
}

test "only Enter takes a step, however the typing arrives" with scenarios {
  pages = story.pages(7)
  with_tool(() => {
    process = start_command("--seed 7")
    typing: List<(Text, Int)> = [("hu", 1), ("sh\r\n\nnow", 3), (", now", 3), ("\n", 4)]
    for (typed, shown) in typing {
      process.type_text(typed)
      _ = tasks.sleep(1m)
      expect process.stdout() == printed(pages[..shown])
    }
  })
}

test "whatever is typed, and wherever it ends, the child reaches the crib" (
  seed: Int,
  lines: List<Text>,
) with scenarios {
  with_tool(() => {
    expect run_command("--seed {seed}", input: lines.join("\n"))
      == CommandResult { stdout: printed(story.pages(seed)) }
  })
}

// Gives a number of Enters, one at a time, and then fails.
type DyingKeyboard { enters_left: Size }

DyingKeyboard is Stdin {
  fn read(edit self, _max_bytes: Int) -> Stdin.read {
    if @enters_left == 0 { return :failed(:other) }
    @enters_left -= 1
    :ok(['\n'])
  }

  fn read_into(edit self, edit into: [u8]) -> Stdin.read_into {
    if @read(1) is :failed(reason) { return :failed(reason) }
    into[0] = '\n'
    :ok(1)
  }

  fn open_file(self) -> Stdin.open_file { :stream }
  fn stat_file(self) -> Stdin.stat_file { :stream }
}

test "input that fails at any step is reported, once the child is in the crib"
    with Disk = FakeDisk.new() {
  pages = story.pages(7)
  enters = each(0..pages.size)
  with Stdin = DyingKeyboard { enters_left: enters } {
    is_reported = walk(pages) is not none
    expect is_reported == (enters < pages.size - 1)
  }

  expect Console.print.calls.size == pages.size
}
