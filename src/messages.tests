import ./helpers { floor_messages }

// A small grammar of English, written apart from the songbook's patterns. It knows parts of speech
// and agreement, and nothing of what the house wants. A name ending in 1 is singular, and one
// ending in 2 takes a plural verb. Words in capitals stand for themselves.
const english: Sections = sections.parse("""
  statement:
    clause | clause AND clause | command | PLEASE command | command OR clause | clause SO command
  question:
    MAY subject plain | DID subject plain | DO subject2 plain
  command:
    plain
  clause:
    subject1 predicate1 | subject2 predicate2
  predicate1:
    IS complement | IS NOT complement | any_person
  predicate2:
    plain | DO NOT plain | any_person
  any_person:
    past | modal plain | modal NOT plain | WILL AGAIN
  modal:
    WILL | MAY | DID
  plain:
    plain_core | plain_core adverbial | STILL plain
  plain_core:
    transitive object | intransitive | KNOW clause | OWE US object | SAY PLEASE | SAY GOODBYE
    HAVE object BACK | BE BACK | GO OUT | CARE FOR object | VOTE FOR object | PAY A LOT
    RATE object number OUT OF number
  past:
    past_core | past_core adverbial | past_core adverbial adverbial | SAID clause | SAID TO plain
  past_core:
    HID object | LENT object | WORE object | ATE object | ATE A BIT
  transitive:
    HAVE | LOVE | KEEP | EAT | SWEEP | MOP | WEAR | HATE | DISCUSS | SLOP | SPILL | DEMAND | REQUEST
  intransitive:
    MOP | SLEEP | FIT
  complement:
    adjective | degree adjective | QUITE YOU | ONE OF US | object | IN object
    BACK | BACK IN object
  degree:
    THAT | A BIT
  adverbial:
    preposition object | preposition time | WHEN clause | LAST NIGHT | ONE MORE NIGHT
    AGAIN | SOON | TONIGHT
  preposition:
    IN | AT | BY | FOR | TO | UNTIL
  time:
    NOON | JUNE | BED | LAST NIGHT | A BIT | number
  subject:
    subject1 | subject2
  subject1:
    IT | thing1
  subject2:
    WE | YOU | thing2
  object:
    US | YOU | IT | thing1 | thing2 | stuff | MORE stuff | A BIT MORE stuff | A LOT MORE stuff
    thing1 AND thing1
  thing1:
    determiner noun1 | determiner adjective noun1 | determiner adjective adjective noun1
  thing2:
    THE noun2 | YOUR noun2
  determiner:
    A | THE | THAT | YOUR
  adjective:
    OTHER | BEST | NICE | NEW | BLUE | RED | SPARE | CHEAP | LAST | LATE
  noun1:
    SOCK | SHOE | SLIPPER | GLOVE | REMOTE | PEN | SPOON | MUG | HAT | KEY | LID | VEST | COAT
    RUG | CHAIR | CLOCK | MAT | MOP | BED | BIN | SHED | DOOR | DRAWER | CAT | FEE | RECEIPT
    TUNE | BUN | GUEST | SPILL | RENT | stuff
  noun2:
    MICE | FEET
  stuff:
    CHEESE | RICE | BREAD | PIE
  number:
    ONE | TWO | THREE | FOUR | TEN
  """)

// For each name, the runs of names and words that it can stand for.
const rules: Map<Text, List<List<Text>>> = Map.of(
  english.keys(),
  name => (
    name,
    sections.entries(english, name)
      .flat_map(line => line.split('|').map(choice => choice.words().map(word => "{word}"))),
  ),
)

// Returns each place where a phrase of this kind could end, if it starts at `start`.
fn phrase_ends(kind: Str, words: [Text], start: Int) -> List<Int> {
  if start == words.size { return [] }
  choices = rules.get(kind) else return if words[start] == kind { [start + 1] } else { [] }
  var ends = List<Int>()
  for parts in choices {
    var reached: List<Int> = [start]
    for part in parts {
      reached = reached.flat_map(at => phrase_ends(part, words, at))
    }

    for end in reached { ends.push_unique(end) }
  }

  ends
}

fn is_grammatical(sentence: Str) -> Bool {
  words = sentence.trim_chars(ascii_set(".?")).words().map(word => "{word}")
  kind = if sentence.ends_with("?") {
    "question"
  } else if sentence.ends_with(".") {
    "statement"
  } else {
    return false
  }

  needs_an = ["A", "E", "I", "O"].any(vowel => " {sentence}".contains(" A {vowel}"))
  not needs_an and phrase_ends(kind, words, 0).has(words.size)
}

test "the grammar refuses what isn't English" {
  expect not is_grammatical(
    each(
      "WE HAVE YOUR OTHER.",
      "WE HAVE YOUR OTHER SOCK",
      "WE HAVE YOUR OTHER SOCK?",
      "US HAVE YOUR OTHER SOCK.",
      "THE CAT HATE THAT RUG.",
      "THE MICE IS CHEAP.",
      "WE DID NOT WORE YOUR HAT.",
      "WE DEMAND A MICE.",
      "WE DEMAND A OTHER RUG.",
      "YOUR OTHER SOCK.",
    )
  )
}

test "every message is a grammatical sentence" {
  set_time_limit(120s)
  sentences = floor_messages().map(message => message.sentence())
  expect sentences.filter(text => not is_grammatical(text)) == []
}

test "the house can say the spec's example" {
  expect all().any(message => message.sentence() == "WE HAVE YOUR OTHER SOCK.")
}

test "any 2,000 seeds in a row give 2,000 different messages" {
  first = each(0, -1_000, Int.min_value(), Int.max_value() - 2_000)
  var heard = Set<Text>()
  for seed in first..first + 2_000 { heard.add(for_seed(seed).words.join(" ")) }
  expect heard.size == 2_000
}

test "no message is in the deck twice" {
  expect Set.of(all().map(message => message.words)).size == all().size
}

test "the hallway is long, but it ends" {
  expect floor_messages().all(message => 5 <= message.words.size <= 12)
}

test "the house has at least four new ways to give any belonging back" {
  in_deck = Set.of(all().map(message => message.sentence()))
  for belonging in belongings {
    ways = Set.of(returns_of(belonging).map(message => message.sentence()))
    expect ways.size >= 4 and ways.has("YOUR {belonging} IS BACK IN THE DRAWER.")
    expect ways.all(way => way.contains("YOUR {belonging} ") and not in_deck.has(way))
  }
}

test "each way of giving a thing back has closing lines of its own" {
  aftermaths = sections.load("aftermaths.txt")
  for message in returns_of("OTHER SOCK") {
    expect aftermaths.has(message.grievance) and not forms.has(message.grievance)
  }
}

test "a seed keeps the message that it had before there were feuds" {
  expect all().size == 2_228
  expect for_seed(0).sentence() == "MOP US BY NOON OR WE KEEP YOUR OTHER RED SOCK."
  expect for_seed(7).sentence() == "WE STILL HAVE YOUR OTHER REMOTE."
  expect for_seed(2227).sentence() == "WE STILL HATE THAT RED MAT."
}
