import ./helpers { floor_words }

test "the spec's couplet scans and rhymes" {
  expect scans("That's only the pipes, dear, they often say YOUR,")
  expect scans("and that's only a coat coming in through the door.")
  expect rhymes("YOUR", "door")
}

test "a line may end on any kind of word" {
  expect scans(
    each(
      "That's only the pipes, dear, they often say THE,",
      "That's only the pipes, dear, they often say OTHER,",
      "That's only the pipes, dear, they still say REMOTE,",
    )
  )
}

test "a line that limps doesn't scan" {
  expect not scans(
    each(
      "",
      "That's only the pipes, dear, they say YOUR,",             // Three beats.
      "That's only the pipes, they often say YOUR,",             // A syllable is missing.
      "That's only the pipes, dear, they often say REMOTE,",     // A syllable too many.
      "That's only the pipes, dear, they say often YOUR,",       // "Often" loses its stress.
      "That's only the pipes, dear, say the other YOUR,",        // "The" is on a beat.
      "That's only the pipes, dear, they often say YOUR SOCK,",  // The last word is off the beat.
      "That's only the zebs, dear, they often say YOUR,",        // An unknown word.
    )
  )
}

test "spelling doesn't decide a rhyme" {
  expect rhymes("SHOE", "zoo") and rhymes("OF", "glove") and rhymes("SAID", "bread")
  expect not rhymes("HAVE", "love") and not rhymes("SHOE", "owe") and not rhymes("orange", "door")
}

test "the same sound twice isn't a rhyme" {
  expect not rhymes("SOCK", "sock") and not rhymes("NOT", "knot") and not rhymes("TONIGHT", "night")
}

test "every word that the floor can say has a stress and a rhyme" {
  for word in floor_words() {
    expect stress_marks(word) is not none and sounds.has(word.lower_ascii())
  }
}

// The lists were written by ear, and the code believes them. These tests get a second opinion from
// spelling, which can't say what's right, but notices a word under the wrong heading.

// The ways that each family's sound is spelled at the end of a word. A family that isn't here is
// spelled like its name.
const spellings: Map<Text, Text> = Map.of_pairs([
  ("air", "air are ear ere ayer"),
  ("av", "av have"),
  ("ay", "a ay llet"),
  ("ate", "ate great"),
  ("ed", "ed ead said"),
  ("ee", "ee ea key be me we"),
  ("eep", "eep eap"),
  ("eet", "eet eat eipt"),
  ("eez", "ees eeze eese ease eas"),
  ("en", "en again"),
  ("ent", "ent meant"),
  ("est", "est essed"),
  ("and", "and anned"),
  ("ill", "ill il"),
  ("ite", "ite ight"),
  ("iz", "is iz izz"),
  ("o", "o ow owe"),
  ("oat", "oat ote"),
  ("oo", "o ue ew oe u"),
  ("oon", "oon une"),
  ("op", "op swap"),
  ("or", "or ore oar our war drawer"),
  ("ot", "ot yacht"),
  ("out", "out oubt"),
  ("uh", "uh the"),
  ("un", "un one won"),
  ("us", "us uss"),
  ("uther", "other"),
  ("uv", "ove of uv"),
  ("y", "y ye ie igh"),
])

test "every rhyme is spelled like its family" {
  misfits = sounds.filter((word, sound) => {
    endings = spellings.get(sound.family) else sound.family
    not endings.words().any(ending => word.ends_with(ending))
  })

  expect misfits.keys() == []
}

// Spelling would let "hallway" rhyme with "day", though its "way" is sung off the beat.
test "the words of a family have their last beat in the same place" {
  var tail_by_family = Map<Text, Text>(), misfits = List<Text>()
  for word, sound in sounds {
    marks = stress_marks(word) else continue  // No line that has this word can be sung.
    tail = as_rhyme(marks).cut_last('/').1 else panic("{word} can't take a beat")
    if tail_by_family.get_or_insert(sound.family, tail) != tail { misfits.push(word) }
  }

  expect misfits == []
}

// "Tonight" ends in the whole of "night", so they're the same sound. That's not so of "flock" and
// "lock", or of "about" and "out", whose last syllables start differently.
test "a word doesn't rhyme with its own last syllable" {
  var echoes = List<(Text, Text)>()
  for long, _ in sounds {
    marks = stress_marks(long) else continue
    if marks.size == 1 or marks.ends_with("x") { continue }
    for short, _ in sounds {
      if not vowels.has(short[0]) and long.ends_with(short) and rhymes(long, short) {
        echoes.push((long, short))
      }
    }
  }

  expect echoes == []
}

const vowels = ascii_set("aeiouy")

// Spellings that hide a word's consonants or a syllable, and plainer ones. They apply in order. A
// capital is one consonant that's written with two letters, or with a vowel.
const plainer_spellings: List<(Text, Text)> = [
  (" one", " wun"),
  (" who", " ho"),
  (" y", " Y"),
  ("viol", "viYol"),
  ("qu", "Q"),
  ("ch", "C"),
  ("sh", "S"),
  ("th", "T"),
  ("ph", "f"),
  ("gh", "g"),
  ("wh", "w"),
  ("wr", "r"),
  ("kn", "n"),
  ("sce", "se"),
  ("ce", "se"),
  ("ci", "si"),
  ("c", "k"),
  ("gi", "ji"),
  ("ge", "je"),
]

// The consonants just before the vowel of a word's last beat. If the word has an earlier syllable,
// the first of them may belong to that, as the d of "admit" does.
data Onset { consonants: Text, is_inside_word: Bool }

// Returns none for a word that no line can have.
fn onset_of(word: Str) -> Onset? {
  syllables_before = as_rhyme(try stress_marks(word)).cut_last('/').0.size
  var plain = " {word}"
  for (spelling, plainer) in plainer_spellings { plain = plain.replace(spelling, plainer) }

  // The space in front makes every run of vowels follow a run of other letters.
  runs = plain.bytes.chunks_by(letter => vowels.has(letter))
  Onset {
    consonants: runs[2 * syllables_before].trim().utf8_lossy(),
    is_inside_word: syllables_before > 0,
  }
}

fn could_sound_like(one: Onset, other: Onset) -> Bool {
  one.consonants == other.consonants
    or (one.is_inside_word
      and not other.consonants.is_empty()
      and one.consonants.ends_with(other.consonants))
}

fn could_be_one_sound(first: Str, second: Str) -> Bool {
  one = onset_of(first) else return false
  other = onset_of(second) else return false
  could_sound_like(one, other) or could_sound_like(other, one)
}

test "the same sound is recognized, however it's spelled" {
  (first, second) = each(("knot", "not"), ("one", "won"), ("cement", "meant"), ("guarantee", "tea"))
  expect could_be_one_sound(first, second)
  expect not could_be_one_sound("flock", "lock") and not could_be_one_sound("about", "out")
}

// The words of a family are alike from that vowel on, so only its consonants make them a rhyme.
test "words that rhyme begin their last beat with different sounds" {
  var echoes = List<(Text, Text)>()
  for first, _ in sounds {
    for second, _ in sounds {
      if first < second and rhymes(first, second) and could_be_one_sound(first, second) {
        echoes.push((first, second))
      }
    }
  }

  expect echoes == []
}

// Each run of vowels is a syllable, except that some endings may be silent.
fn could_have_syllables(word: Str, count: Size) -> Bool {
  runs = word.bytes.chunks_by(letter => vowels.has(letter)).count(run => vowels.has(run[0]))
  may_be_silent = ["e", "es", "ed", "e's", "e'll", "e're", "e've"].any(end => word.ends_with(end))
  count == runs or (may_be_silent and count == runs - 1)
}

test "every word has as many stress marks as its spelling has syllables" {
  misfits = stresses.filter((word, marks) => not could_have_syllables(word, marks.size))
  expect misfits.keys().filter(word => not oddly_spelled.words().has(word)) == []
}

// These were counted by hand.
const oddly_spelled = """
  aren't baseboard being beyond buying didn't doesn't doing drawer evening evenings every
  everything's forecast going have-nots hedgehog ideas interest isn't likely lions lovely lying
  mysterious playing politely quiet radio saying seeing sideboard sincerely somebody somebody's
  something sometime sometimes somewhere tiptoeing trying violin wasn't whoever wouldn't
  """
