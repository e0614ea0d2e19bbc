// Lullaby with Floorboards: the floor creaks out a message, and a parent rhymes it away.
import cli
import file_changes { Snapshot }
import io
import system
import ./diary { Diary }
import ./hall
import ./names { Name }
import ./story
import ./tonight

// Carry a sleeping child down a talkative hallway. Press Enter to take each step.
data Options {
  seed: Int?,        // the same number gives the same lullaby (default: a random one)
  name: Name?,       // sing the child's name, with a hyphen if it has two syllables: Jack, Ro-sie
  diary: cli.File?,  // play the next night of the feud in FILE, and write it down
  recap: Bool,       // list what the floor has said in the diary, and play nothing
} where diary is not none or not recap, "--recap needs --diary"

Options is cli.Cli {
  seed as "--seed N", name as "--name NAME", diary as "--diary FILE"
}

// A seed that's drawn at random is kept short enough to copy from the title.
const random_seed_count = 1_000_000

// This is centuries of nights.
const max_diary_bytes = 200_000_000

// A new diary gets these permissions, less the umask, as any other text file would.
const plain_file_mode = 0o666

// Looks for a night that wasn't saved cleanly, and returns true if it can't tell. A save can fail
// after the night is in the diary, and another walk may have written the same one.
fn may_be_in_diary(path: Path, night: tonight.Night) -> Bool {
  // A pipe can't have taken the night, and reading it again could wait for ever.
  stat = io.stat(path) catch _ { return true }
  if stat?.kind != :file { return false }
  now = file_changes.snapshot(path, max_diary_bytes) catch _ { return true }
  contents = now.bytes else return false
  diary.has_night(contents.utf8_lossy(), night.heading, night.message)
}

const see_the_recap: LogLine = "tonight may be in the diary, and --recap will show"

fn report_failed_save(path: Path, night: tonight.Night, reason: LogLine) -> u8 {
  claim result == 1

  if may_be_in_diary(path, night) {
    return io.report(1, "lullaby: {reason}, but {see_the_recap}")
  }

  io.report(1, "lullaby: couldn't write tonight down: {reason}")
}

fn too_many_bytes() -> LogLine {
  system.unquoted_line("more than {max_diary_bytes.with_commas()} bytes")
}

// Plays the next night, and writes it down if the file is still as it was `found`.
fn play_next_night(path: Path, found: Snapshot, so_far: Diary, name: Name?) -> u8 {
  claim never uses files except [
    io.Reader.next,
    io.stat,
    file_changes.snapshot,
    Snapshot.replace_if_unchanged,
  ]
  claim before Snapshot.replace_if_unchanged(was, to, written, _) {
    was == found and to == path and any tonight.plan returned night {
      written == night.diary_after.bytes
        and any hall.walk(pages) returned _ { pages == night.pages }
    }
  }

  claim before Snapshot.replace_if_unchanged(_, _, _, _) { last Stdout.flush returned :done }
  claim before tonight.plan(_, given) { given == name }
  claim if result == 0 { Snapshot.replace_if_unchanged returned _ }

  night = tonight.plan(so_far, name)
  exit_code = hall.walk_and_report(night.pages)

  // Until the last page is out of the buffer, the child isn't in the crib.
  if Stdout.flush() is not :done {
    if may_be_in_diary(path, night) {
      return io.report(101, "lullaby: output was lost, but {see_the_recap}")
    }

    return io.report(101, "lullaby: output was lost, so tonight isn't in the diary")
  }

  if night.diary_after.size > max_diary_bytes {
    return report_failed_save(path, night, "{path} would have {too_many_bytes()}")
  }

  found.replace_if_unchanged(path, night.diary_after, mode: plain_file_mode) catch e {
    return report_failed_save(path, night, "{e}")
  }

  exit_code
}

fn use_diary(path: Path, options: Options) -> u8 {
  claim if options.recap { play_next_night never called }
  claim never uses files except [file_changes.snapshot, play_next_night]

  // Nothing that the file had is lost or changed.
  claim before Snapshot.replace_if_unchanged(was, _, written, _) {
    if was.bytes is some(had) { written.starts_with(had) }
  }

  // No read goes on past a diary's limit, and nothing is written that's too long to be read back.
  claim before file_changes.snapshot(_, max_bytes) { max_bytes == 200_000_000 }
  claim before Snapshot.replace_if_unchanged(_, _, written, _) { written.size <= 200_000_000 }

  found = file_changes.snapshot(path, max_diary_bytes) catch e {
    if e.reason is not :too_large { return io.report(1, "lullaby: {e}") }
    return io.report(1, "lullaby: {path} isn't a diary: it has {too_many_bytes()}")
  }

  so_far = if found.bytes is some(contents) {
    text = contents.utf8() else return io.report(1, "lullaby: {io.error(path, :not_utf8)}")
    diary.parse(text) catch e {
      problem = system.unquoted_line("line {e.line_number}: expected {e.expected}")
      return io.report(1, "lullaby: {path} isn't a diary: {problem}")
    }
  } else if options.recap {
    return io.report(1, "lullaby: {io.error(path, :missing)}")
  } else {
    Diary.new(options.seed else Random.below(random_seed_count))
  }

  if options.seed is some(seed) and seed != so_far.number {
    return cli.report(cli.invalid("lullaby", "--seed isn't this diary's number, {so_far.number}"))
  }

  if not options.recap { return play_next_night(path, found, so_far, options.name) }
  for line in so_far.recap() { Console.print(line) }

  0
}

fn main() -> u8 {
  claim never uses files except [io.Reader.next, use_diary]

  options = cli.read<Options>("lullaby") catch e { return cli.report(e) }
  if options.diary is some(file) { return use_diary(file.path(), options) }
  hall.walk_and_report(story.pages(options.seed else Random.below(random_seed_count), options.name))
}
