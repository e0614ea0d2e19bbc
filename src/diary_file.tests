// Opening a diary and saving a night, through the real main on a simulated machine.
import sim
import system { FakeDisk, FakeStdin }
import tasks
import server/scenarios {
  CommandResult, HostProcess, check_all_or_nothing, main_host, read_file, read_file_bytes,
  run_command, start_command, write_file,
}
import ./helpers { sample_diary, six_nights }
import ./main { play_without_a_name, printed, with_diary, with_tool }

// ---- A diary that is refused ----

const another_belonging: [u8] = embed "../test/another_belonging.txt"

test "a file that isn't a diary is refused by name, before the walk" with scenarios {
  last_couplet = "I didn't hear anything, least of all BIN,\n"
    + "and I'm fighting a floor, and the floor, dear, may win.\n"
  files: List<List<u8>> = [
    concat(["milk\nfloor wax\n"]),
    [],
    copy another_belonging,
    concat([sample_diary(2).replace(last_couplet, "")]),
    concat([sample_diary(1), [0xff]]),
  ]

  with_tool(
    () => for contents in files {
      write_file("hall.txt", contents)
      run = run_command("--diary hall.txt {each("", "--recap")}")
      expect run.exit_code == 1 and run.stdout == "" and run.stderr.contains("hall.txt")
      expect read_file_bytes("hall.txt") == contents
    }
  )
}

test "a refusal gives the file, the line and what was expected there" with scenarios {
  with_tool(() => {
    write_file("hall.txt", "milk\n")
    problem = "line 1: expected a title like LULLABY WITH FLOORBOARDS, No. 7"
    expect run_command("--diary hall.txt")
      == CommandResult { exit_code: 1, stderr: "lullaby: hall.txt isn't a diary: {problem}\n" }
  })
}

test "a file is refused before its number is compared with the seed" with scenarios {
  with_extra_line = six_nights.cut_text("Week 1, Night 2").0
  with_tool(() => {
    write_file("hall.txt", with_extra_line)
    run = run_command("--diary hall.txt --seed 8")
    expect run.exit_code == 1 and run.stdout == "" and run.stderr.contains("hall.txt")
    expect read_file("hall.txt") == with_extra_line
  })
}

test "a diary that can't be read isn't taken for a missing one" with scenarios {
  with_diary(1, _ => {
    main_host().edit_disk(disk => disk.denied = ["hall.txt"])
    expect run_command("--diary hall.txt")
      == CommandResult { exit_code: 1, stderr: "lullaby: \"hall.txt\": access is denied\n" }
  })
}

// ---- When a night is written ----

// Returns with only the child left to lay down.
fn walk_to_the_crib(night: Night) -> HostProcess {
  process = start_command("--diary hall.txt --seed 7")
  process.type_text("\n".repeat(night.pages.size - 2))
  _ = tasks.sleep(1m)
  expect process.stdout().ends_with("[Enter: lay the child down]\n")
  process
}

test "a night is written once the child is in the crib, and not before" with scenarios {
  with_diary(each(none, 2), start => {
    process = walk_to_the_crib(start.night)
    expect read_file("hall.txt") == start.text
    process.type_text("\n")
    expect process.wait_for_exit(1m) == 0 and read_file("hall.txt") == start.night.diary_after
  })
}

test "Ctrl-C in the hall writes nothing, and nor does output that's lost" with scenarios {
  with_diary(each(none, 2), start => {
    process = walk_to_the_crib(start.night)
    is_stopped = each(true, false)
    if is_stopped {
      process.signal(:int)
    } else {
      process.close_output()
      process.type_text("\n")
    }

    expect process.wait_for_exit(1m) == if is_stopped { 130 } else { 141 }
    expect read_file("hall.txt") == start.text
  })
}

test "a diary that changes during the walk is left alone" with scenarios {
  with_diary(each(none, 2), start => {
    process = walk_to_the_crib(start.night)
    changed = each(sample_diary(2).replace("flea", "FLEA"), "")
    write_file("hall.txt", changed)
    process.type_text("\n")
    expect process.wait_for_exit(1m) == 1 and process.stdout() == printed(start.night.pages)
    expect process.stderr().contains("hall.txt") and process.stderr().contains("changed")
    expect read_file("hall.txt") == changed
  })
}

test "a full disk is reported once the walk is over, and the diary is left alone" with scenarios {
  with_diary(each(none, 2), start => {
    main_host().edit_disk(disk => disk.free_bytes = 10)
    run = run_command("--diary hall.txt --seed 7")
    expect run.exit_code == 1 and run.stdout == printed(start.night.pages)
    expect run.stderr.contains("hall.txt") and read_file("hall.txt") == start.text
  })
}

test "whatever fails, the diary has the whole night or none of it" with scenarios {
  set_time_limit(120s)
  with_diary(each(none, 2), _ => check_all_or_nothing("--diary hall.txt --seed 7"))
}

test "of two walks at once, each that exits with 0 has its own night in the diary" with scenarios {
  set_time_limit(120s)
  with_diary(each(none, 2), start => {
    operation = each(1..=40)
    (first, meanwhile) = sim.pause_at_file_operation(
      operation,
      1m,
      () => run_command("--diary hall.txt --seed 7"),
      _ => run_command("--diary hall.txt --seed 7"),
    )

    if operation == 40 { expect meanwhile is none }  // So no operation was left out.
    second = meanwhile else return
    next = tonight.plan(diary.parse(start.night.diary_after))
    heard = [first, second].map(run => (run.exit_code, run.stdout)).sorted()
    if heard[1].0 == 0 {
      expect heard == [(0, printed(start.night.pages)), (0, printed(next.pages))]
      expect read_file("hall.txt") == next.diary_after
    } else {
      expect heard == [(0, printed(start.night.pages)), (1, printed(start.night.pages))]
      expect read_file("hall.txt") == start.night.diary_after
    }
  })
}

// ---- What is said when a night isn't saved ----

const not_written = "couldn't write tonight down"
const may_be_written = "tonight may be in the diary, and --recap will show"

// Checks that a failed save names the file, and says just one of the two things about tonight.
fn says_not_written(stderr: Str) -> Bool {
  expect stderr.contains("hall.txt")
  expect stderr.contains(not_written) != stderr.contains(may_be_written)
  stderr.contains(not_written)
}

// The first sync is of the new text, and the second is of the name that it has been given.
test "a save that fails at its very end says that tonight may be in the diary" with scenarios {
  with_diary(each(none, 1), start => {
    main_host().edit_disk(disk => disk.syncs_before_failure = 1)
    run = run_command("--diary hall.txt --seed 7")
    expect read_file("hall.txt") == start.night.diary_after
    expect run == CommandResult {
      exit_code: 1,
      stdout: printed(start.night.pages),
      stderr: "lullaby: \"hall.txt\": the system reported an error, but {may_be_written}\n",
    }
  })
}

// The disk fails one call. If it then stays down, the program can't look at the diary again.
test "wherever the disk fails, what's said of the save is true of the diary" with scenarios {
  set_time_limit(120s)
  with_diary(each(none, 1), start => {
    good_calls = each(0..=60)
    stays_down = each(false, true)
    failures = List.filled(1, good_calls) + List.filled(if stays_down { 100 } else { 0 }, 0)
    main_host().edit_disk(disk => disk.failing_calls = failures)
    run = run_command("--diary hall.txt --seed 7")
    main_host().edit_disk(disk => {
      if good_calls == 60 { expect disk.failing_calls.size == failures.size }  // None was left out.
      disk.failing_calls = []
    })

    is_written = read_file("hall.txt") == start.night.diary_after
    expect is_written or read_file("hall.txt") == start.text
    if run.exit_code == 0 {
      expect is_written and run.stderr == ""
    } else if run.stdout == "" {
      expect run.exit_code == 1 and not is_written
    } else {
      expect run.exit_code == 1 and run.stdout == printed(start.night.pages)
      expect says_not_written(run.stderr) == not (is_written or stays_down)
    }
  })
}

test "whatever happens to the diary during the walk, what's said of it is true" with scenarios {
  with_diary(each(none, 2), start => {
    with_tonight: List<Text> = [
      start.night.diary_after,
      tonight.plan(start.so_far, "Jack").diary_after,
      tonight.plan(diary.parse(start.night.diary_after)).diary_after,
      start.night.diary_after.replace("\n", "\r\n"),
      start.night.diary_after + "floor wax\n",
    ]

    // The last has another night under tonight's heading.
    without: List<Text> = [
      "",
      start.so_far.text + "floor wax\n",
      Diary.new(7).text,
      sample_diary(start.so_far.moves.size + 1).replace("OTHER SOCK", "RED HAT"),
    ]

    changed = each(with_tonight + without)
    process = walk_to_the_crib(start.night)
    write_file("hall.txt", changed)
    process.type_text("\n")
    expect process.wait_for_exit(1m) == 1 and read_file("hall.txt") == changed
    expect says_not_written(process.stderr()) == without.has(changed)
  })
}

test "output that's lost isn't said to have kept out a night that another walk wrote"
    with Fs, Disk, FileInfo, FileControl = FakeDisk.new() {
  file = open("hall.txt", :begin(7))
  night = tonight.plan(file.so_far)
  is_written = each(false, true)
  if is_written { io.save("hall.txt", night.diary_after) }
  Stdout.flush.answer_next(:failed(:full))
  with Stdin = FakeStdin.new("\n".repeat(night.pages.size - 1)) {
    expect play_without_a_name(file) == 101
  }

  said = if is_written { "but {may_be_written}" } else { "so tonight isn't in the diary" }
  expect Log.line.calls.map(call => "{call.args.s}") == ["lullaby: output was lost, {said}"]
}
