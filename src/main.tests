// The options, and which night they play. These tests run the real main on a simulated machine, and
// so do hall.tests, diary_file.tests and known_nights.tests, with the helpers here.
import server/scenarios { CommandResult, read_file, run_command, write_file }
import ./diary { Diary }
import ./helpers { sample_diary }

pub fn with_tool(scene: fn()) { scenarios.run(main, autostart: false, scene) }

pub fn printed(pages: [Text]) -> Text { pages.map(page => "{page}\n").join("") }

// What a scene starts with: the text of hall.txt, the diary that it holds, and that diary's next
// night.
pub data Start { text: Text?, so_far: Diary, night: tonight.Night }

// Starts with diary No. 7 at this many nights in hall.txt, or with no file if it's none.
pub fn with_diary(night_count: Size?, scene: fn(Start)) {
  text = night_count.map(count => sample_diary(count))
  so_far = if text is some(written) { diary.parse(written) } else { Diary.new(7) }
  start = Start { text, so_far, night: tonight.plan(so_far) }
  with_tool(() => {
    if text is some(written) { write_file("hall.txt", written) }
    scene(start)
  })
}

// For a test that needs ports of its own in place of a simulated machine.
pub fn play_without_a_name(file: DiaryFile) -> u8 { play_next_night(file, none) }

// ---- Wrong options ----

test "a seed has to be a whole number" with scenarios {
  with_tool(() => {
    run = run_command("--seed sock")
    expect run.exit_code == 2 and run.stdout == "" and run.stderr.contains("--seed")
  })
}

test "a seed that isn't the diary's number is a wrong option" with scenarios {
  with_diary(1, start => {
    run = run_command("--diary hall.txt --seed 8 {each("", "--recap")}")
    expect run.exit_code == 2 and run.stdout == "" and run.stderr.contains("--seed")
    expect read_file("hall.txt") == start.text
  })
}

test "a bad name is a wrong option, and nothing is played or written" with scenarios {
  with_diary(1, start => {
    others = each("--seed 7", "--diary hall.txt", "--diary hall.txt --recap")
    run = run_command("{others} {each("--name E-li-za", "--name JACK", "--name=", "--name")}")
    expect run.exit_code == 2 and run.stdout == "" and run.stderr.contains("--name")
    expect read_file("hall.txt") == start.text
  })
}

// ---- Which night is played ----

test "a night with no seed can be heard again by the number in its title" with scenarios {
  with_tool(() => {
    night = run_command("").stdout
    seed = night.lines()[0].cut_text("No. ").1 else panic("the title has no number")
    expect run_command("--seed {seed}").stdout == night
  })
}

test "nights with no seed aren't all the same" with scenarios {
  with_tool(() => {
    nights = List.filled_by(5, _ => run_command("").stdout)
    expect Set.of(nights).size > 1
  })
}

test "each run plays the next night, and writes it down" with scenarios {
  with_tool(() => {
    var so_far = Diary.new(-12)
    for index in 0..8 {
      night = tonight.plan(so_far)
      seed = if index % 2 == 0 { "--seed=-12" } else { "" }
      expect run_command("--diary hall.txt {seed}", input: "\n".repeat(3 * index))
        == CommandResult { stdout: printed(night.pages) }
      expect read_file("hall.txt") == night.diary_after
      so_far = diary.parse(night.diary_after)
    }
  })
}

test "a new diary with no seed draws its number" with scenarios {
  with_tool(() => {
    numbers = List.filled_by(5, index => {
      stdout = run_command("--diary new{index}").stdout
      number = diary.parse(read_file("new{index}") else panic("no diary")).number
      expect stdout == printed(tonight.plan(Diary.new(number)).pages)
      number
    })

    expect Set.of(numbers).size > 1
  })
}

test "a name is sung tonight only, and the diary gets the lines as they were sung" with scenarios {
  with_tool(() => {
    first = tonight.plan(Diary.new(41), "Ro-sie")
    expect run_command("--diary hall.txt --seed 41 --name Ro-sie")
      == CommandResult { stdout: printed(first.pages) }
    expect read_file("hall.txt") == first.diary_after
    expect first.diary_after.contains("\nand I'm lying, my Rosie, but only a bit.\n")

    second = run_command("--diary hall.txt")
    expect second.exit_code == 0 and not second.stdout.contains("Rosie")
    expect second.stdout.contains("\nThe child sighs, and sleeps soundly on.\n")
  })
}

// ---- The recap ----

const week_recap = """
  Week 1, Night 1: WE HAVE YOUR OTHER SOCK.
  Week 1, Night 2: YOUR OTHER SOCK IS NOT IN THE BIN.
  Week 1, Night 3: SWEEP US OR WE EAT YOUR OTHER SOCK.
  Week 1, Night 4: MAY WE KEEP YOUR OTHER SOCK UNTIL JUNE?
  Week 1, Night 5: THE RENT IS YOUR OTHER SOCK AND A BUN.
  Week 1, Night 6: YOUR OTHER SOCK DID NOT LOVE YOU.
  Week 1, Night 7: YOUR OTHER SOCK IS BACK IN THE DRAWER.
  """

test "a recap lists the nights, and plays and writes nothing" with scenarios {
  cases: List<(Text, Text, Text)> = [
    ("LULLABY WITH FLOORBOARDS, No. -3\n", "", "Next: Week 1, Night 1\n"),
    (sample_diary(2), "", "{week_recap.lines()[..2].join("\n")}\nNext: Week 1, Night 3\n"),
    (sample_diary(7), "", "{week_recap}\nNext: Week 2, Night 1\n"),
    (
      sample_diary(8).replace("No. 7", "No. 12"),
      "--seed 12",
      "{week_recap}\nWeek 2, Night 1: WE HID YOUR SPARE KEY.\nNext: Week 2, Night 2\n",
    ),
  ]

  with_tool(
    () => for (text, seed, stdout) in cases {
      write_file("hall.txt", text)
      expect run_command("{seed} --diary hall.txt --recap") == CommandResult { stdout }
      expect read_file("hall.txt") == text
    }
  )
}

test "a recap needs a diary that's there" with scenarios {
  with_tool(() => {
    alone = run_command("--recap")
    expect alone.exit_code == 2 and alone.stdout == "" and alone.stderr.contains("--diary")
    expect run_command("--diary hall.txt --recap")
      == CommandResult { exit_code: 1, stderr: "lullaby: \"hall.txt\": no such file or folder\n" }

    expect read_file("hall.txt") is none
  })
}
