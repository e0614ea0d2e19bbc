// The child's own name, and where the parent sings it.
import ./patterns
import ./sections
import ./verse

// A name as it's typed. A hyphen, as in Ro-sie, says that it has two syllables.
pub type Name = Text
  where is_name(it), "must be 2 to 12 letters from A to Z, like Jack, or Ro-sie for two syllables"

pub fn is_name(text: Str) -> Bool {
  (first, second) = text.cut('-')
  if first.is_empty() or second == "" { return false }
  rest = second else ""
  2 <= first.size + rest.size <= 12
    and first[0] is 'A'..='Z'
    and first.bytes[1..].all(is_small_letter)
    and rest.bytes.all(is_small_letter)
}

fn is_small_letter(byte: u8) -> Bool { byte is 'a'..='z' }

pub fn printed(name: Name) -> Text { name.replace("-", "") }

// As marks of stresses.txt. A name of one syllable can go on or off the beat, as "dear" can.
fn stress_marks(name: Name) -> Str {
  if name.has('-') { "/x" } else { "?" }
}

pub const pet_names: Set<Text> =
  Set.of(patterns.expand("[<dear>|<darling>|<other pet name>]", sections.load("fillers.txt")))

// Returns a line of verse as it's sung to a child of this name, or to one with none.
pub fn sung_to(name: Name?, line: Str) -> Text {
  given = name else return line
  with_name(line.split(' ').list(), given).join(" ")
}

fn with_name(words: [Str], name: Name) -> List<Text> {
  List.filled_by(words.size, place => {
    written = words[place]
    if gives_way(words, place, name) {
      written.replace(verse.without_punctuation(written), printed(name))
    } else {
      "{written}"
    }
  })
}

// Whether the name is sung in place of this word. The last word is the rhyme, so it always stays.
fn gives_way(words: [Str], place: Size, name: Name) -> Bool {
  word = verse.without_punctuation(words[place])
  place < words.size - 1
    and pet_names.has(word)
    and verse.stress_marks(word) == stress_marks(name)
    and is_address(words, place)
}

// Whether the word is set off as a form of address is: after a comma and any "my" or "little", and
// before more punctuation. One that opens a quotation, as in `think, "Well,` isn't.
pub fn is_address(words: [Str], place: Size) -> Bool {
  before = words[..place].last_where(word => word != "my" and word != "little") else return false
  before.trim_suffix("\"").ends_with(",")
    and not words[place].starts_with("\"")
    and verse.ends_in_punctuation(words[place])
}
