// Lullaby with Floorboards: the floor creaks out a message, and a parent rhymes it away.
import cli
import file_changes { Snapshot }
import io
import ./diary_file { DiaryFile, IfMissing }
import ./hall
import ./names { Name }
import ./story
import ./tonight

// Carry a sleeping child down a talkative hallway. Press Enter to take each step.
data Options {
  seed: Int?,        // the same number gives the same lullaby (default: a random one)
  name: Name?,       // sing the child's name, with a hyphen if it has two syllables: Jack, Ro-sie
  diary: cli.File?,  // play the next night of the feud in FILE, and write it down
  recap: Bool,       // list what the floor has said in the diary, and play nothing
} where diary is not none or not recap, "--recap needs --diary"

Options is cli.Cli {
  seed as "--seed N", name as "--name NAME", diary as "--diary FILE"
}

// A seed that's drawn at random is kept short enough to copy from the title.
const random_seed_count = 1_000_000

fn Options.seed_or_random(self) -> Int { @seed else Random.below(random_seed_count) }

fn play_next_night(file: DiaryFile, name: Name?) -> u8 {
  claim never uses files except [
    io.Reader.next,
    io.stat,
    file_changes.snapshot,
    Snapshot.replace_if_unchanged,
  ]
  claim before Snapshot.replace_if_unchanged(was, to, written, _) {
    was == file.found and to == file.path and any tonight.plan returned night {
      written == night.diary_after.bytes
        and any hall.walk(pages) returned _ { pages == night.pages }
    }
  }

  claim before Snapshot.replace_if_unchanged(_, _, _, _) { last Stdout.flush returned :done }
  claim before tonight.plan(_, given) { given == name }
  claim if result == 0 { Snapshot.replace_if_unchanged returned _ }

  night = tonight.plan(file.so_far, name)
  exit_code = hall.walk_and_report(night.pages)
  file.save(night) catch why { return file.report_not_saved(night, why) }
  exit_code
}

fn use_diary(path: Path, options: Options) -> u8 {
  claim if options.recap { play_next_night never called }
  claim never uses files except [file_changes.snapshot, play_next_night]

  // Nothing that the file had is lost or changed.
  claim before Snapshot.replace_if_unchanged(was, _, written, _) {
    if was.bytes is some(had) { written.starts_with(had) }
  }

  // No read goes on past a diary's limit, and nothing is written that's too long to be read back.
  claim before file_changes.snapshot(_, max_bytes) { max_bytes == 200_000_000 }
  claim before Snapshot.replace_if_unchanged(_, _, written, _) { written.size <= 200_000_000 }

  if_missing: IfMissing = if options.recap { :refuse } else { :begin(options.seed_or_random()) }
  file = diary_file.open(path, if_missing) catch e { return io.report(1, e.message) }
  number = file.so_far.number
  if options.seed is some(seed) and seed != number {
    return cli.report(cli.invalid("lullaby", "--seed isn't this diary's number, {number}"))
  }

  if not options.recap { return play_next_night(file, options.name) }
  for line in file.so_far.recap() { Console.print(line) }

  0
}

fn main() -> u8 {
  claim never uses files except [io.Reader.next, use_diary]

  options = cli.read<Options>("lullaby") catch e { return cli.report(e) }
  if options.diary is some(file) { return use_diary(file.path(), options) }
  hall.walk_and_report(story.pages(options.seed_or_random(), options.name))
}
