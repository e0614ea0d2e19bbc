// These tests run the real main on a simulated machine.
import sim
import system { FakeDisk, FakeStdin }
import tasks
import server/scenarios {
  CommandResult, HostProcess, check_all_or_nothing, main_host, read_file, read_file_bytes,
  run_command, start_command, write_file,
}
import ./diary { Diary }
import ./helpers { sample_diary }

fn with_tool(scene: fn()) { scenarios.run(main, autostart: false, scene) }

fn printed(pages: [Text]) -> Text { pages.map(page => "{page}\n").join("") }

test "each Enter takes one step, and the last lays the child down" with scenarios {
  pages = story.pages(7)
  with_tool(() => {
    process = start_command("--seed 7")
    for shown in 1..pages.size {
      _ = tasks.sleep(1m)
      expect process.stdout() == printed(pages[..shown]) and process.exit_code() is none
      process.type_text("\n")
    }

    expect process.wait_for_exit(1s) == 0
    expect process.stdout() == printed(pages)
  })
}

test "only Enter takes a step, however the typing arrives" with scenarios {
  pages = story.pages(7)
  with_tool(() => {
    process = start_command("--seed 7")
    typing: List<(Text, Int)> = [("hu", 1), ("sh\r\n\nnow", 3), (", now", 3), ("\n", 4)]
    for (typed, shown) in typing {
      process.type_text(typed)
      _ = tasks.sleep(1m)
      expect process.stdout() == printed(pages[..shown])
    }
  })
}

test "whatever is typed, and wherever it ends, the child reaches the crib" (
  seed: Int,
  lines: List<Text>,
) with scenarios {
  with_tool(() => {
    expect run_command("--seed {seed}", input: lines.join("\n"))
      == CommandResult { stdout: printed(story.pages(seed)) }
  })
}

test "a night with no seed can be heard again by the number in its title" with scenarios {
  with_tool(() => {
    night = run_command("").stdout
    seed = night.lines()[0].cut_text("No. ").1 else panic("the title has no number")
    expect run_command("--seed {seed}").stdout == night
  })
}

test "nights with no seed aren't all the same" with scenarios {
  with_tool(() => {
    nights = List.filled_by(5, _ => run_command("").stdout)
    expect Set.of(nights).size > 1
  })
}

test "a seed has to be a whole number" with scenarios {
  with_tool(() => {
    run = run_command("--seed sock")
    expect run.exit_code == 2 and run.stdout == "" and run.stderr.contains("--seed")
  })
}

// Starts with a diary of this many nights in hall.txt, or with no file if it's none.
fn with_diary(night_count: Size?, scene: fn(Text?, tonight.Night)) {
  before = night_count.map(count => sample_diary(count))
  night = tonight.plan(if before is some(text) { diary.parse(text) } else { Diary.new(7) })
  with_tool(() => {
    if before is some(text) { write_file("hall.txt", text) }
    scene(before, night)
  })
}

// Returns with only the child left to lay down.
fn walk_to_the_crib(night: tonight.Night) -> HostProcess {
  process = start_command("--diary hall.txt --seed 7")
  process.type_text("\n".repeat(night.pages.size - 2))
  _ = tasks.sleep(1m)
  expect process.stdout().ends_with("[Enter: lay the child down]\n")
  process
}

const week_recap = """
  Week 1, Night 1: WE HAVE YOUR OTHER SOCK.
  Week 1, Night 2: YOUR OTHER SOCK IS NOT IN THE BIN.
  Week 1, Night 3: SWEEP US OR WE EAT YOUR OTHER SOCK.
  Week 1, Night 4: MAY WE KEEP YOUR OTHER SOCK UNTIL JUNE?
  Week 1, Night 5: THE RENT IS YOUR OTHER SOCK AND A BUN.
  Week 1, Night 6: YOUR OTHER SOCK DID NOT LOVE YOU.
  Week 1, Night 7: YOUR OTHER SOCK IS BACK IN THE DRAWER.
  """

test "a recap lists the nights, and plays and writes nothing" with scenarios {
  cases: List<(Text, Text, Text)> = [
    (sample_diary(2), "", "{week_recap.lines()[..2].join("\n")}\nNext: Week 1, Night 3\n"),
    (sample_diary(7), "", "{week_recap}\nNext: Week 2, Night 1\n"),
    (
      sample_diary(8).replace("No. 7", "No. 12"),
      "--seed 12",
      "{week_recap}\nWeek 2, Night 1: WE HID YOUR SPARE KEY.\nNext: Week 2, Night 2\n",
    ),
  ]

  with_tool(
    () => for (text, seed, stdout) in cases {
      write_file("hall.txt", text)
      expect run_command("{seed} --diary hall.txt --recap") == CommandResult { stdout }
      expect read_file("hall.txt") == text
    }
  )
}

test "a recap needs a diary that's there" with scenarios {
  with_tool(() => {
    alone = run_command("--recap")
    expect alone.exit_code == 2 and alone.stdout == "" and alone.stderr.contains("--diary")
    expect run_command("--diary hall.txt --recap")
      == CommandResult { exit_code: 1, stderr: "lullaby: \"hall.txt\": no such file or folder\n" }

    expect read_file("hall.txt") is none
  })
}

test "a seed that isn't the diary's number is a wrong option" with scenarios {
  with_diary(1, (before, _) => {
    run = run_command("--diary hall.txt --seed 8 {each("", "--recap")}")
    expect run.exit_code == 2 and run.stdout == "" and run.stderr.contains("--seed")
    expect read_file("hall.txt") == before
  })
}

const another_belonging: [u8] = embed "../test/another_belonging.txt"

test "a file that isn't a diary is refused by name, before the walk" with scenarios {
  last_couplet = "I didn't hear anything, least of all BIN,\n"
    + "and I'm fighting a floor, and the floor, dear, may win.\n"
  files: List<List<u8>> = [
    concat(["milk\nfloor wax\n"]),
    [],
    copy another_belonging,
    concat([sample_diary(2).replace(last_couplet, "")]),
    concat([sample_diary(1), [0xff]]),
  ]

  with_tool(
    () => for contents in files {
      write_file("hall.txt", contents)
      run = run_command("--diary hall.txt {each("", "--recap")}")
      expect run.exit_code == 1 and run.stdout == "" and run.stderr.contains("hall.txt")
      expect read_file_bytes("hall.txt") == contents
    }
  )
}

test "a refusal gives the file, the line and what was expected there" with scenarios {
  with_tool(() => {
    write_file("hall.txt", "milk\n")
    problem = "line 1: expected a title like LULLABY WITH FLOORBOARDS, No. 7"
    expect run_command("--diary hall.txt")
      == CommandResult { exit_code: 1, stderr: "lullaby: hall.txt isn't a diary: {problem}\n" }
  })
}

test "a diary that can't be read isn't taken for a missing one" with scenarios {
  with_diary(1, (_, _) => {
    main_host().edit_disk(disk => disk.denied = ["hall.txt"])
    expect run_command("--diary hall.txt")
      == CommandResult { exit_code: 1, stderr: "lullaby: \"hall.txt\": access is denied\n" }
  })
}

test "each run plays the next night, and writes it down" with scenarios {
  with_tool(() => {
    var so_far = Diary.new(-12)
    for index in 0..8 {
      night = tonight.plan(so_far)
      seed = if index % 2 == 0 { "--seed=-12" } else { "" }
      expect run_command("--diary hall.txt {seed}", input: "\n".repeat(3 * index))
        == CommandResult { stdout: printed(night.pages) }
      expect read_file("hall.txt") == night.diary_after
      so_far = diary.parse(night.diary_after)
    }
  })
}

test "a new diary with no seed draws its number" with scenarios {
  with_tool(() => {
    numbers = List.filled_by(5, index => {
      stdout = run_command("--diary new{index}").stdout
      number = diary.parse(read_file("new{index}") else panic("no diary")).number
      expect stdout == printed(tonight.plan(Diary.new(number)).pages)
      number
    })

    expect Set.of(numbers).size > 1
  })
}

test "a night is written once the child is in the crib, and not before" with scenarios {
  with_diary(each(none, 2), (before, night) => {
    process = walk_to_the_crib(night)
    expect read_file("hall.txt") == before
    process.type_text("\n")
    expect process.wait_for_exit(1m) == 0 and read_file("hall.txt") == night.diary_after
  })
}

test "Ctrl-C in the hall writes nothing, and nor does output that's lost" with scenarios {
  with_diary(each(none, 2), (before, night) => {
    process = walk_to_the_crib(night)
    is_stopped = each(true, false)
    if is_stopped {
      process.signal(:int)
    } else {
      process.close_output()
      process.type_text("\n")
    }

    expect process.wait_for_exit(1m) == if is_stopped { 130 } else { 141 }
    expect read_file("hall.txt") == before
  })
}

test "a diary that changes during the walk is left alone" with scenarios {
  with_diary(each(none, 2), (_, night) => {
    process = walk_to_the_crib(night)
    changed = each(sample_diary(2).replace("flea", "FLEA"), "")
    write_file("hall.txt", changed)
    process.type_text("\n")
    expect process.wait_for_exit(1m) == 1 and process.stdout() == printed(night.pages)
    expect process.stderr().contains("hall.txt") and process.stderr().contains("changed")
    expect read_file("hall.txt") == changed
  })
}

test "a full disk is reported once the walk is over, and the diary is left alone" with scenarios {
  with_diary(each(none, 2), (before, night) => {
    main_host().edit_disk(disk => disk.free_bytes = 10)
    run = run_command("--diary hall.txt --seed 7")
    expect run.exit_code == 1 and run.stdout == printed(night.pages)
    expect run.stderr.contains("hall.txt") and read_file("hall.txt") == before
  })
}

const not_written = "couldn't write tonight down"
const may_be_written = "tonight may be in the diary, and --recap will show"

// The first sync is of the new text, and the second is of the name that it has been given.
test "a save that fails at its very end says that tonight may be in the diary" with scenarios {
  with_diary(each(none, 1), (_, night) => {
    main_host().edit_disk(disk => disk.syncs_before_failure = 1)
    run = run_command("--diary hall.txt --seed 7")
    expect read_file("hall.txt") == night.diary_after
    expect run == CommandResult {
      exit_code: 1,
      stdout: printed(night.pages),
      stderr: "lullaby: \"hall.txt\": the system reported an error, but {may_be_written}\n",
    }
  })
}

// Checks that a failed save names the file, and says just one of the two things about tonight.
fn says_not_written(stderr: Str) -> Bool {
  expect stderr.contains("hall.txt")
  expect stderr.contains(not_written) != stderr.contains(may_be_written)
  stderr.contains(not_written)
}

// The disk fails one call. If it then stays down, the program can't look at the diary again.
test "wherever the disk fails, what's said of the save is true of the diary" with scenarios {
  set_time_limit(120s)
  with_diary(each(none, 1), (before, night) => {
    good_calls = each(0..=60)
    stays_down = each(false, true)
    failures = List.filled(1, good_calls) + List.filled(if stays_down { 100 } else { 0 }, 0)
    main_host().edit_disk(disk => disk.failing_calls = failures)
    run = run_command("--diary hall.txt --seed 7")
    main_host().edit_disk(disk => {
      if good_calls == 60 { expect disk.failing_calls.size == failures.size }  // None was left out.
      disk.failing_calls = []
    })

    is_written = read_file("hall.txt") == night.diary_after
    expect is_written or read_file("hall.txt") == before
    if run.exit_code == 0 {
      expect is_written and run.stderr == ""
    } else if run.stdout == "" {
      expect run.exit_code == 1 and not is_written
    } else {
      expect run.exit_code == 1 and run.stdout == printed(night.pages)
      expect says_not_written(run.stderr) == not (is_written or stays_down)
    }
  })
}

test "whatever happens to the diary during the walk, what's said of it is true" with scenarios {
  with_diary(each(none, 2), (before, night) => {
    so_far = if before is some(text) { diary.parse(text) } else { Diary.new(7) }
    with_tonight: List<Text> = [
      night.diary_after,
      tonight.plan(so_far, "Jack").diary_after,
      tonight.plan(diary.parse(night.diary_after)).diary_after,
      night.diary_after.replace("\n", "\r\n"),
      night.diary_after + "floor wax\n",
    ]

    // The last has another night under tonight's heading.
    without: List<Text> = [
      "",
      so_far.text + "floor wax\n",
      Diary.new(7).text,
      sample_diary(so_far.moves.size + 1).replace("OTHER SOCK", "RED HAT"),
    ]

    changed = each(with_tonight + without)
    process = walk_to_the_crib(night)
    write_file("hall.txt", changed)
    process.type_text("\n")
    expect process.wait_for_exit(1m) == 1 and read_file("hall.txt") == changed
    expect says_not_written(process.stderr()) == without.has(changed)
  })
}

test "output that's lost isn't said to have kept out a night that another walk wrote"
    with Fs, Disk, FileInfo, FileControl = FakeDisk.new() {
  file = diary_file.open("hall.txt", :begin(7))
  night = tonight.plan(file.so_far)
  is_written = each(false, true)
  if is_written { io.save("hall.txt", night.diary_after) }
  Stdout.flush.answer_next(:failed(:full))
  with Stdin = FakeStdin.new("\n".repeat(night.pages.size - 1)) {
    expect play_next_night(file, none) == 101
  }

  said = if is_written { "but {may_be_written}" } else { "so tonight isn't in the diary" }
  expect Log.line.calls.map(call => "{call.args.s}") == ["lullaby: output was lost, {said}"]
}

test "whatever fails, the diary has the whole night or none of it" with scenarios {
  set_time_limit(120s)
  with_diary(each(none, 2), (_, _) => check_all_or_nothing("--diary hall.txt --seed 7"))
}

test "of two walks at once, each that exits with 0 has its own night in the diary" with scenarios {
  set_time_limit(120s)
  with_diary(each(none, 2), (_, night) => {
    operation = each(1..=40)
    (first, meanwhile) = sim.pause_at_file_operation(
      operation,
      1m,
      () => run_command("--diary hall.txt --seed 7"),
      _ => run_command("--diary hall.txt --seed 7"),
    )

    if operation == 40 { expect meanwhile is none }  // So no operation was left out.
    second = meanwhile else return
    next = tonight.plan(diary.parse(night.diary_after))
    heard = [first, second].map(run => (run.exit_code, run.stdout)).sorted()
    if heard[1].0 == 0 {
      expect heard == [(0, printed(night.pages)), (0, printed(next.pages))]
      expect read_file("hall.txt") == next.diary_after
    } else {
      expect heard == [(0, printed(night.pages)), (1, printed(night.pages))]
      expect read_file("hall.txt") == night.diary_after
    }
  })
}

const known_nights = embed "../test/nights/"

fn known_night(file_name: Str) -> CommandResult {
  (_, contents) = known_nights.first_where(((name, _)) => name == file_name)
    else panic("test/nights has no {file_name}")
  CommandResult { stdout: contents.utf8_lossy() }
}

test "these nights are sung with a name, word for word" with scenarios {
  with_tool(() => {
    expect run_command("--seed 7 --name Ro-sie") == known_night("7_rosie.txt")
    expect run_command("--seed 677 --name Jack") == known_night("677_jack.txt")
    expect run_command("--seed 867 --name Ro-sie") == known_night("867_rosie.txt")
    expect run_command("--seed 579 --name Bo") == known_night("579_bo.txt")
  })
}

test "a feud can open with a name, and a name changes nothing in its recap" with scenarios {
  with_tool(() => {
    expect run_command("--diary hall.txt --seed 41 --name Ro-sie")
      == known_night("diary_41_rosie.txt")

    written = read_file("hall.txt")
    stdout = "Week 1, Night 1: WE HAVE YOUR SPARE KEY AND WE HATE IT.\nNext: Week 1, Night 2\n"
    expect run_command("--diary hall.txt --recap --name Jack") == CommandResult { stdout }
    expect read_file("hall.txt") == written
  })
}

test "a name is sung tonight only, and the diary gets the lines as they were sung" with scenarios {
  with_tool(() => {
    first = tonight.plan(Diary.new(41), "Ro-sie")
    expect run_command("--diary hall.txt --seed 41 --name Ro-sie")
      == CommandResult { stdout: printed(first.pages) }
    expect read_file("hall.txt") == first.diary_after
    expect first.diary_after.contains("\nand I'm lying, my Rosie, but only a bit.\n")

    second = run_command("--diary hall.txt")
    expect second.exit_code == 0 and not second.stdout.contains("Rosie")
    expect second.stdout.contains("\nThe child sighs, and sleeps soundly on.\n")
  })
}

test "a bad name is a wrong option, and nothing is played or written" with scenarios {
  with_diary(1, (before, _) => {
    others = each("--seed 7", "--diary hall.txt", "--diary hall.txt --recap")
    run = run_command("{others} {each("--name E-li-za", "--name JACK", "--name=", "--name")}")
    expect run.exit_code == 2 and run.stdout == "" and run.stderr.contains("--name")
    expect read_file("hall.txt") == before
  })
}

test "the parent's nerves hang by a thread, and the child doesn't" with scenarios {
  with_tool(() => {
    expect run_command("--seed 31 --name Ro-sie") == known_night("31_rosie.txt")
    expect run_command("--seed 53") == known_night("53.txt")
  })
}

test "the floor asks for food to be slopped, and nothing to be dropped" with scenarios {
  with_tool(() => {
    expect run_command("--seed 635 --name Ro-sie") == known_night("635_rosie.txt")
    expect run_command("--seed 94") == known_night("94.txt")
  })
}

test "REMOTE is answered with a stoat, and OTHER may still be with another" with scenarios {
  with_tool(() => {
    expect run_command("--seed 58") == known_night("58.txt")
    expect run_command("--seed 6") == known_night("6.txt")
  })
}

// A week that the program wrote, with two lines that the songbook no longer has.
const old_wordings: [u8] = embed "../test/old_wordings.txt"

test "a diary keeps a line that has since been reworded, and still plays and recaps"
    with scenarios {
  with_tool(() => {
    write_file("hall.txt", old_wordings)
    expect run_command("--diary hall.txt") == known_night("diary_617.txt")
    expect run_command("--diary hall.txt --recap") == known_night("diary_617_recap.txt")
    expect read_file_bytes("hall.txt") is some(written) and written.starts_with(old_wordings)
  })
}
