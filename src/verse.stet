// The ear: whether a line rocks along in the lullaby's meter, and whether two words rhyme.
import ./sections

// Each word's stress marks, one for each syllable. stresses.txt says what the marks mean.
const stresses: Map<Text, Text> = read_stresses()

fn read_stresses() -> Map<Text, Text> {
  var marks_by_word = Map<Text, Text>()
  for marks, lines in sections.load("stresses.txt") {
    for word in lines.join(" ").words() {
      if marks_by_word.has(word) { panic("stresses.txt has {word} twice") }
      marks_by_word[word] = marks
    }
  }

  marks_by_word
}

// How a word ends. Words that sound the same share their `homophones`.
data Sound { family: Text, homophones: Text }

const sounds: Map<Text, Sound> = read_sounds()

fn read_sounds() -> Map<Text, Sound> {
  var sound_by_word = Map<Text, Sound>()
  for family, lines in sections.load("rhymes.txt") {
    for homophones in lines.join(" ").words() {
      for word in homophones.split('=') {
        if sound_by_word.has(word) { panic("rhymes.txt has {word} twice") }
        sound_by_word[word] = Sound { family, homophones }
      }
    }
  }

  sound_by_word
}

const punctuation = ascii_set(",.:;!?\"")

pub fn without_punctuation(word: Str) -> Str { word.trim_chars(punctuation) }

pub fn ends_in_punctuation(word: Str) -> Bool {
  word.bytes.last() is some(last) and punctuation.has(last)
}

// Returns a line's words in the case that they're written in, without punctuation.
pub fn words(line: Str) -> List<Text> { line.words().map(word => "{without_punctuation(word)}") }

// Returns none if the line has no words.
pub fn last_word(line: Str) -> Text? { words(line).last() }

// Returns none for a word that isn't in stresses.txt.
pub fn stress_marks(word: Str) -> Text? { stresses.get(word.lower_ascii()) }

// Four beats with two light syllables between them, as in "'Twas the night before Christmas". A
// line starts with one or two light syllables, and may end with one.
const meters: List<Text> = ["x/xx/xx/xx/", "xx/xx/xx/xx/", "x/xx/xx/xx/x", "xx/xx/xx/xx/x"]

pub fn scans(line: Str) -> Bool {
  claim result
    == (sung_marks(line) is some(sung) and (has_four_beats(sung, 1) or has_four_beats(sung, 2)))

  marks = sung_marks(line) else return false
  meters.any(meter => fits(marks, meter))
}

// Returns a mark for each syllable, or none if the line has a word that isn't in stresses.txt.
fn sung_marks(line: Str) -> Text? {
  sung = words(line)
  var marks = ""
  for index, word in sung {
    own_marks = try stress_marks(word)

    // The rhyme always takes the last beat, even if it's as slight as "the".
    marks.add(if index == sung.size - 1 { as_rhyme(own_marks) } else { own_marks })
  }

  marks
}

// The meter by counting, apart from the list above: after the light syllables that lead in, every
// third syllable is a beat, up to the fourth beat. At most one syllable follows that.
spec fn has_four_beats(marks: [u8], lead_in: Int) -> Bool {
  last_beat = lead_in + 9
  last_beat < marks.size <= last_beat + 2 and every index, mark in marks {
    is_beat = index >= lead_in and (index - lead_in) % 3 == 0
    mark == '?' or mark == if is_beat { '/' } else { 'x' }
  }
}

fn as_rhyme(marks: Str) -> Text {
  if marks.size == 1 { "/" } else { marks.replace("?", "/") }
}

fn fits(marks: Str, meter: Str) -> Bool {
  claim result
    == (marks.size == meter.size
      and every index, mark in marks.bytes { mark == '?' or mark == meter[index] })

  if marks.size != meter.size { return false }
  for index, mark in marks.bytes {
    if mark != '?' and mark != meter[index] { return false }
  }

  true
}

// A word that isn't in rhymes.txt rhymes with nothing.
pub fn rhymes(first: Str, second: Str) -> Bool {
  one = sounds.get(first.lower_ascii()) else return false
  other = sounds.get(second.lower_ascii()) else return false
  one.family == other.family and one.homophones != other.homophones
}

pub fn ends_in_rhyme(line: Str, word: Str) -> Bool {
  last_word(line) is some(last) and rhymes(word, last)
}

pub proof fn no_word_rhymes_with_itself(word: Str) { claim not rhymes(word, word) }
