import ./excuses
import ./helpers { floor_words }
import ./replies
import ./stages { Stage }

fn play(number: Int, night_count: Size) -> List<Move> {
  var past = List<Move>(), rng = random.new(number)
  for _ in 0..night_count { past.push(next_move(number, past, edit rng)) }
  past
}

// Returns none if any of the sentences is out of place.
fn read_moves(sentences: [Text]) -> List<Move>? {
  var past = List<Move>()
  for sentence in sentences { past.push(try read_move(past, sentence)) }
  past
}

fn week_about(belonging: Str) -> List<Text> {
  [
    "WE HAVE YOUR {belonging}.",
    "YOUR {belonging} IS NOT IN THE BIN.",
    "SWEEP US OR WE EAT YOUR {belonging}.",
    "MAY WE KEEP YOUR {belonging} UNTIL JUNE?",
    "THE RENT IS YOUR {belonging} AND A BUN.",
    "YOUR {belonging} DID NOT LOVE YOU.",
    "YOUR {belonging} IS BACK IN THE DRAWER.",
  ]
}

test "nights are headed by their week and their place in it" {
  expect heading(0) == "Week 1, Night 1" and heading(6) == "Week 1, Night 7"
  expect heading(7) == "Week 2, Night 1" and heading(71) == "Week 11, Night 2"
}

const deck: List<Message> = messages.all()

test "a week goes through the kinds in order, about one belonging" (number: Int) {
  for week in play(number, 14).chunks(7) {
    said = week.map(move => move.message)
    expect said[..6].map(message => message.grievance)
      == ["theft", "taunt", "ransom", "borrowing", "rent", "defection"]
    expect said[..6].all(message => deck.has(message))
    expect messages.returns_of(week[0].belonging).has(said[6])
    expect said.all(message => message.sentence().contains("YOUR {week[0].belonging}"))
  }
}

test "a sentence only fits its own night, in a week about its own belonging" {
  week = week_about("OTHER SOCK")
  nights_done = each(0..7)
  past = read_moves(week[..nights_done]) else panic("not a week")
  for index, sentence in week {
    expect (read_move(past, sentence) is not none) == (index == nights_done)
  }

  for other in ["OTHER RED SOCK", "RED SOCK", "SPARE KEY"] {
    expect (read_move(past, week_about(other)[nights_done]) is not none) == (nights_done == 0)
  }

  expect read_move(past, week_about("OLD BOOT")[nights_done]) is none
  expect read_move(past, "WE WORE YOUR OTHER SOCK TO BED.") is none
}

test "every belonging has a week, and then they come round in the same order" {
  count = messages.belongings.size
  had = play(each(0, 7, -1), 7 * 2 * count).chunks(7).map(week => week[0].belonging)
  expect Set.of(had[..count]) == Set.of(messages.belongings)
  expect had[count..] == had[..count]
}

test "a belonging that came back out of turn waits from its latest week" {
  had = messages.belongings + [messages.belongings[0], messages.belongings[2]]
  past = read_moves(had.flat_map(belonging => week_about(belonging))) else panic("not a feud")
  var rng = random.new(each(0..5))
  expect next_move(7, past, edit rng).belonging == messages.belongings[1]
}

test "consecutive diaries open on every theft before any comes round again" {
  in_deck = deck.filter(message => message.grievance == "theft")
  first = each(0, -100, Int.min_value(), Int.max_value() - 1_000)
  openings = List.filled_by(in_deck.size, offset => play(first + offset, 1)[0].message)
  expect Set.of(openings.map(message => message.sentence()))
    == Set.of(in_deck.map(message => message.sentence()))
}

test "the house uses all its ways of giving a thing back" {
  ways = Set.of(List.filled_by(60, number => play(number, 7)[6].message.grievance))
  expect ways.size == messages.returns_of("OTHER SOCK").size
}

// A word of a message, and the stage of the hall where it's creaked.
type Creak = (Text, Stage)

fn creaks_of(message: Message) -> List<Creak> {
  words = message.words
  List.filled_by(words.size, step => (words[step], stages.at_step(step, words.size)))
}

// Gives each creak of each move to `check`, with the creaks before it that night, and the creaks of
// each message that could have been said on each earlier night of that week.
fn for_every_creak(check: fn(Creak, [Creak], [List<List<Creak>>])) {
  for _, about_one in moves.values().group_by(move => move.belonging) {
    week = List.filled_by(
      nights_in_week,
      index => about_one
        .filter(move => move.night == index + 1)
        .map(move => creaks_of(move.message)),
    )
    for index, choices in week {
      for hall in choices {
        for step, creak in hall { check(creak, hall[..step], week[..index]) }
      }
    }
  }
}

// Counts the rivals on nights that go as badly as they can.
fn most_rivals(nights: [List<List<Creak>>], is_rival: fn(Creak) -> Bool) -> Int {
  nights.sum(choices => choices.map(hall => hall.count(is_rival)).max() else panic("no message"))
}

// The parent never goes back on a choice. So each creak needs more replies than all the week's
// creaks before it could have used up.
test "no run of choices uses up the replies, in any week" {
  set_time_limit(120s)
  var on_hand = Map<Creak, Set<Text>>(), short_of = Set<Creak>()
  for word in floor_words() {
    for stage in Stage.all {
      on_hand[(word, stage)] = Set.of(replies.choices(word, stage))
    }
  }

  for_every_creak((creak, tonight, earlier_nights) => {
    lines = on_hand.get(creak) else panic("not a floor word")
    rivals = Set.of(on_hand.filter((_, theirs) => theirs.has_any(lines)).keys())
    used = tonight.count(other => rivals.has(other))
      + most_rivals(earlier_nights, other => rivals.has(other))
    if lines.size <= used { short_of.add(creak) }
  })

  expect short_of.keys() == []
}

// Tonight's excuses are spent for every creak, and an earlier night's only for its own.
test "no run of choices uses up the excuses, in any week" {
  var on_hand = Map<Creak, Size>(), short_of = Set<Creak>()
  for word in floor_words() {
    for stage in Stage.all {
      on_hand[(word, stage)] = excuses.choices(word, stage, "pipes").size
    }
  }

  for_every_creak((creak, tonight, earlier_nights) => {
    count = on_hand.get(creak) else panic("not a floor word")
    used = tonight.count(other => other.1 == creak.1)
      + most_rivals(earlier_nights, other => other == creak)
    if count <= used { short_of.add(creak) }
  })

  expect short_of.keys() == []
}
