// A diary on disk: how it's opened, how a night is saved, and what's said when one isn't.
import file_changes { Snapshot }
import io
import system
import ./diary { Diary }
import ./tonight { Night }

// This is centuries of nights.
const max_bytes = 200_000_000

// A new diary gets these permissions, less the umask, as any other text file would.
const plain_file_mode = 0o666

pub type DiaryFile {
  pub readonly path: Path,
  pub readonly found: Snapshot,  // The file as it was when it was opened, which may be missing.
  pub readonly so_far: Diary,
}

pub type IfMissing = refuse | begin(number: Int)

// The message is a whole line, since a path that began a LogLine would be put in quotes.
pub data Refused { message: LogLine }

// Fails with `Refused` if the file can't be read, or isn't a diary. A diary that's begun here has
// no file until its first night is saved.
pub fn open(path: Path, if_missing: IfMissing) -> DiaryFile {
  claim if succeeds {
    result.path == path and if result.found.bytes is some(had) { result.so_far.text.bytes == had }
  }

  found = file_changes.snapshot(path, max_bytes) catch e {
    if e.reason is not :too_large { fail Refused { message: "lullaby: {e}" } }
    fail Refused { message: "lullaby: {path} isn't a diary: it has {too_many_bytes()}" }
  }

  so_far = if found.bytes is some(contents) {
    text = contents.utf8() else fail Refused { message: "lullaby: {io.error(path, :not_utf8)}" }
    diary.parse(text) catch e {
      problem = system.unquoted_line("line {e.line_number}: expected {e.expected}")
      fail Refused { message: "lullaby: {path} isn't a diary: {problem}" }
    }
  } else {
    :begin(number) = if_missing else fail Refused { message: "lullaby: {io.error(path, :missing)}" }
    Diary.new(number)
  }

  DiaryFile { path, found, so_far }
}

fn too_many_bytes() -> LogLine {
  system.unquoted_line("more than {max_bytes.with_commas()} bytes")
}

pub type NotSaved = output_lost | too_long | failed(io.Error)

// Writes down a night that has been walked, if the file is still as it was found. Otherwise it
// fails with `NotSaved`.
pub fn DiaryFile.save(self, night: Night) {
  // Until the last page is out of the buffer, the child isn't in the crib.
  if Stdout.flush() is not :done { fail NotSaved.output_lost }
  if night.diary_after.size > max_bytes { fail NotSaved.too_long }
  @found.replace_if_unchanged(@path, night.diary_after, mode: plain_file_mode) catch e {
    fail NotSaved.failed(e)
  }
}

// Says why the night wasn't saved, and whether it may be in the diary all the same. Returns the
// exit code.
pub fn DiaryFile.report_not_saved(self, night: Night, why: NotSaved) -> u8 {
  claim result == if why is :output_lost { 101 } else { 1 }

  reason: LogLine = match why {
    :output_lost => "output was lost"
    :too_long => "{@path} would have {too_many_bytes()}"
    :failed(e) => "{e}"
  }

  message: LogLine = if @may_have(night) {
    "{reason}, but tonight may be in the diary, and --recap will show"
  } else if why is :output_lost {
    "{reason}, so tonight isn't in the diary"
  } else {
    "couldn't write tonight down: {reason}"
  }

  io.report(if why is :output_lost { 101 } else { 1 }, "lullaby: {message}")
}

// Looks at the file again, and returns true if it can't tell. A save can fail after the night is in
// the diary, and another walk may have written the same one.
fn DiaryFile.may_have(self, night: Night) -> Bool {
  // A pipe can't have taken the night, and reading it again could wait for ever.
  stat = io.stat(@path) catch _ { return true }
  if stat?.kind != :file { return false }
  now = file_changes.snapshot(@path, max_bytes) catch _ { return true }
  contents = now.bytes else return false
  diary.has_night(contents.utf8_lossy(), night.heading, night.message)
}
