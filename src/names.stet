// The child's own name, and where the parent sings it.
import ./fillers
import ./verse

// A name as it's typed. A hyphen, as in Ro-sie, says that it has two syllables.
pub type Name = Text
  where is_name(it), "must be 2 to 12 letters from A to Z, like Jack, or Ro-sie for two syllables"

pub fn is_name(text: Str) -> Bool {
  claim never panics
  claim result == is_well_spelled(text)

  (first, second) = text.cut('-')
  if first.is_empty() or second == "" { return false }
  rest = second else ""
  2 <= first.size + rest.size <= 12
    and first[0] is 'A'..='Z'
    and first.bytes[1..].all(is_small_letter)
    and rest.bytes.all(is_small_letter)
}

fn is_small_letter(byte: u8) -> Bool { byte is 'a'..='z' }

// The rule by counting, apart from the code above.
spec fn is_well_spelled(text: [u8]) -> Bool {
  hyphens = text.count(byte => byte == '-')
  hyphens <= 1
    and 2 <= text.size - hyphens <= 12
    and 'A' <= text[0] <= 'Z'
    and every at in 1..text.size {
      'a' <= text[at] <= 'z' or (text[at] == '-' and at < text.size - 1)
    }
}

pub fn printed(name: Name) -> Text {
  claim result == name.bytes.filter(byte => byte != '-')

  name.replace("-", "")
}

// As marks of stresses.txt. A name of one syllable can go on or off the beat, as "dear" can.
fn stress_marks(name: Name) -> Str {
  if name.has('-') { "/x" } else { "?" }
}

// Returns a line of verse as it's sung to a child of this name, or to one with none.
pub fn sung_to(name: Name?, line: Str) -> Text {
  claim if name is none { result == line }
  claim if name is some(given) {
    any sung: List<Text> {
      result == sung.join(" ") and keeps_the_verse(line.split(' ').list(), sung, given)
    }
  }

  given = name else return line
  with_name(line.split(' ').list(), given).join(" ")
}

fn with_name(words: [Str], name: Name) -> List<Text> {
  claim keeps_the_verse(words, result, name)

  List.filled_by(words.size, place => {
    written = words[place]
    if gives_way(words, place, name) {
      written.replace(verse.without_punctuation(written), printed(name))
    } else {
      "{written}"
    }
  })
}

// No word is added or lost, and the last one stays. Any that changes was a pet name, with the
// name's stresses.
spec fn keeps_the_verse(written: [Str], sung: [Text], name: Name) -> Bool {
  sung.size == written.size and every place, before in written {
    word = verse.without_punctuation(before)
    sung[place] == before
      or (place < written.size - 1
        and fillers.pet_names.has(word)
        and verse.stress_marks(word) == (if name.has('-') { "/x" } else { "?" })
        and sung[place] == before.replace(word, printed(name)))
  }
}

// Whether the name is sung in place of this word. The last word is the rhyme, so it always stays.
fn gives_way(words: [Str], place: Size, name: Name) -> Bool {
  word = verse.without_punctuation(words[place])
  place < words.size - 1
    and fillers.pet_names.has(word)
    and verse.stress_marks(word) == stress_marks(name)
    and is_address(words, place)
}

// Whether the word is set off as a form of address is: after a comma and any "my" or "little", and
// before more punctuation. One that opens a quotation, as in `think, "Well,` isn't.
pub fn is_address(words: [Str], place: Size) -> Bool {
  before = words[..place].last_where(word => word != "my" and word != "little") else return false
  before.trim_suffix("\"").ends_with(",")
    and not words[place].starts_with("\"")
    and verse.ends_in_punctuation(words[place])
}
