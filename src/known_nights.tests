// Whole nights, word for word. Each is a file in test/nights, so rewording a line of the songbook
// means rewording it there too.
import server/scenarios { CommandResult, read_file, read_file_bytes, run_command, write_file }
import ./helpers { six_nights }
import ./main { with_tool }

const known_nights = embed "../test/nights/"

fn known_night(file_name: Str) -> CommandResult {
  (_, contents) = known_nights.first_where(((name, _)) => name == file_name)
    else panic("test/nights has no {file_name}")
  CommandResult { stdout: contents.utf8_lossy() }
}

test "a seed and a name give their night" with scenarios {
  nights: List<(Text, Text)> = [
    ("--seed 6", "6.txt"),
    ("--seed 53", "53.txt"),
    ("--seed 58", "58.txt"),
    ("--seed 94", "94.txt"),
    ("--seed 2235", "2235.txt"),
    ("--seed 7 --name Ro-sie", "7_rosie.txt"),
    ("--seed 31 --name Ro-sie", "31_rosie.txt"),
    ("--seed 579 --name Bo", "579_bo.txt"),
    ("--seed 635 --name Ro-sie", "635_rosie.txt"),
    ("--seed 677 --name Jack", "677_jack.txt"),
    ("--seed 867 --name Ro-sie", "867_rosie.txt"),
  ]

  (options, file_name) = each(nights)
  with_tool(() => { expect run_command(options) == known_night(file_name) })
}

test "a night is the same if its steps are typed, and the input ends in the hall" with scenarios {
  with_tool(() => {
    expect run_command("--seed=-1", input: "hush\n\nnearly there\n") == known_night("minus_1.txt")
  })
}

test "a night that has nowhere to be written is still walked" with scenarios {
  with_tool(() => {
    run = run_command("--diary nowhere/hall.txt --seed 7")
    expect run.exit_code == 1 and run.stdout == known_night("diary_7.txt").stdout
    expect run.stderr.contains("couldn't write tonight down")
    expect read_file("nowhere/hall.txt") is none
  })
}

test "a feud can open with a name, and a name changes nothing in its recap" with scenarios {
  with_tool(() => {
    expect run_command("--diary hall.txt --seed 41 --name Ro-sie")
      == known_night("diary_41_rosie.txt")

    written = read_file("hall.txt")
    stdout = "Week 1, Night 1: WE HAVE YOUR SPARE KEY AND WE HATE IT.\nNext: Week 1, Night 2\n"
    expect run_command("--diary hall.txt --recap --name Jack") == CommandResult { stdout }
    expect read_file("hall.txt") == written
  })
}

test "a diary with CR LF and no last line end keeps its bytes, and gains night 7" with scenarios {
  edited = six_nights.trim().replace("\n", "\r\n")
  night = known_night("diary_12_jack.txt")

  // The couplets and the message are the only lines that are indented.
  added = night.stdout.lines().filter_map(line => line.strip_prefix("    ")).join("\n")
  with_tool(() => {
    write_file("hall.txt", edited)
    expect run_command("--diary hall.txt --name Jack") == night
    expect read_file("hall.txt") == "{edited}\n\nWeek 1, Night 7\n{added}\n"
    expect run_command("--diary hall.txt --recap") == known_night("diary_12_recap.txt")
  })
}

// A week that the program wrote, with two lines that the songbook no longer has.
const old_wordings: [u8] = embed "../test/old_wordings.txt"

test "a diary keeps a line that has since been reworded, and still plays and recaps"
    with scenarios {
  with_tool(() => {
    write_file("hall.txt", old_wordings)
    expect run_command("--diary hall.txt") == known_night("diary_617.txt")
    expect run_command("--diary hall.txt --recap") == known_night("diary_617_recap.txt")
    expect read_file_bytes("hall.txt") is some(written) and written.starts_with(old_wordings)
  })
}
