// The diary of a feud, as plain text: a title, and then a paragraph for each night.
import ./couplets { Couplet }
import ./feud { Move }
import ./messages { Message }
import ./names { Name }
import ./title

pub type Diary {
  pub readonly text: Text,  // This is kept as it was read, so that writing it back changes nothing.
  pub readonly number: Int,
  pub readonly moves: List<Move> = [],           // One for each night that's written.
  pub readonly sung_this_week: List<Text> = [],  // This is empty once night 7 is written.
}

pub fn Diary.new(number: Int) -> Diary { Diary { text: "{title.of(number)}\n", number } }

pub data NotADiary { line_number: Int, expected: Text }

pub fn parse(text: Str) -> Diary {
  claim if succeeds { result.text == text }

  paragraphs = text.lines().split_where(line => line.is_empty())
  number = title.number_in(paragraphs[0].first() else "")
    else fail NotADiary { line_number: 1, expected: "a title like {title.of(7)}" }
  if paragraphs[0].size > 1 { fail NotADiary { line_number: 2, expected: "an empty line" } }

  var diary = Diary { text, number }, line_number = 3
  for night in paragraphs[1..] {
    if night.is_empty() {
      fail NotADiary { line_number: line_number - 1, expected: "a night after this empty line" }
    }

    diary.read_night(night, line_number)
    line_number += night.size + 1
  }

  diary
}

// `line_number` is where the night starts in the file.
fn Diary.read_night(edit self, lines: [Str], line_number: Int) {
  heading = feud.heading(@moves.size)
  if lines.first() != heading {
    fail NotADiary { line_number, expected: "the heading {heading}" }
  }

  last = lines.size - 1
  move = feud.read_move(@moves, lines[last]) else fail NotADiary {
    line_number: line_number + last,
    expected: "a message that fits {heading}",
  }

  if lines.size != 2 * move.message.words.size + 2 {
    fail NotADiary { line_number, expected: "two sung lines for each word of {heading}" }
  }

  @moves.push(move)
  for line in lines[1..last] { @sung_this_week.push(line) }
  if move.night == feud.nights_in_week { @sung_this_week.clear() }
}

// Returns the diary's text with one more night at its end.
pub fn Diary.with_night(self, lullaby: [Couplet], message: Message, name: Name?) -> Text {
  claim result.starts_with(@text)
  claim result.ends_with(
    "\n{feud.heading(@moves.size)}\n".bytes
      + lullaby.flat_map(couplet => as_sung(couplet, name).bytes)
      + "{message.sentence()}\n".bytes
  )

  line_end = if @text.ends_with("\n") { "" } else { "\n" }
  sung = lullaby.map(couplet => as_sung(couplet, name)).join("")
  "{@text}{line_end}\n{feud.heading(@moves.size)}\n{sung}{message.sentence()}\n"
}

fn as_sung(couplet: Couplet, name: Name?) -> Text {
  claim result
    == names.sung_to(name, couplet.excuse) + "\n" + names.sung_to(name, couplet.reply) + "\n"

  "{names.sung_to(name, couplet.excuse)}\n{names.sung_to(name, couplet.reply)}\n"
}

// Whether the text has this message under this heading, however it was sung, and even if the rest
// of the text isn't a diary.
pub fn has_night(text: Str, heading: Str, message: Message) -> Bool {
  sentence = message.sentence()
  text.lines()
    .split_where(line => line.is_empty())
    .any(lines => lines.first() == heading and lines.has(sentence))
}

// Returns a line for each night, and one that says which comes next.
pub fn Diary.recap(self) -> List<Text> {
  var lines = List<Text>()
  for index, move in @moves {
    lines.push("{feud.heading(index)}: {move.message.sentence()}")
  }

  lines.push("Next: {feud.heading(@moves.size)}")
  lines
}
