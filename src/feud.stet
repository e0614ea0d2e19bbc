// A feud goes by weeks of seven nights, each week about one belonging. This says what the floor may
// say on each night, and chooses it.
import random { Rng }
import ./messages { Message }

pub const nights_in_week = 7

// The kinds of message for nights 1 to 6. On night 7, the house gives the belonging back.
const grievances: List<Text> = ["theft", "taunt", "ransom", "borrowing", "rent", "defection"]

// A message, and where it belongs in a feud. `night` counts from 1.
pub data Move { night: Int, belonging: Text, message: Message }

// Every move, by its sentence. They're shuffled so that neighboring diaries don't open alike.
const moves: Map<Text, Move> = shuffled_moves()

fn shuffled_moves() -> Map<Text, Move> {
  var cards = List<Move>()
  for belonging in messages.belongings {
    week = grievances.map(grievance => messages.about(belonging, grievance))
      + [messages.returns_of(belonging)]
    for index, choices in week {
      for message in choices { cards.push(Move { night: index + 1, belonging, message }) }
    }
  }

  var rng = random.new(0)
  rng.shuffle(edit cards)
  shuffled = Map.of(cards, move => (move.message.sentence(), move))
  if shuffled.size != cards.size { panic("a sentence has two places in a feud") }
  shuffled
}

// Returns a heading such as "Week 1, Night 2", for the night that follows this many others.
pub fn heading(nights_before: Size) -> Text {
  "Week {nights_before / nights_in_week + 1}, Night {nights_before % nights_in_week + 1}"
}

// Returns none unless the floor could say this on the night after the past ones.
pub fn read_move(past: [Move], sentence: Str) -> Move? {
  claim result
    == if moves.get(sentence) is some(move) and is_in_turn(past, move) { some(move) } else { none }

  move = try moves.get(sentence)
  if can_follow(past, move) { move } else { none }
}

// The move is for the next night of the week, and only night 1 may change the belonging.
pub spec fn is_in_turn(past: [Move], move: Move) -> Bool {
  move.night == past.size % 7 + 1
    and (move.night == 1 or (past.last() is some(last) and last.belonging == move.belonging))
}

fn can_follow(past: [Move], move: Move) -> Bool {
  nights_done = past.size % nights_in_week
  move.night == nights_done + 1
    and (nights_done == 0 or move.belonging == past[past.size - 1].belonging)
}

// Chooses what the floor says next, in the diary with this number.
pub fn next_move(number: Int, past: [Move], edit rng: Rng) -> Move {
  claim is_in_turn(past, result) and moves.values().has(result)
  claim if past.size % 7 == 0 { has_waited_its_turn(past, result.belonging) }

  if past.is_empty() {
    thefts = moves.filter_map((_, move) => if move.night == 1 { move } else { none })
    return thefts[number.floor_mod(thefts.size)]
  }

  belonging = if past.size % nights_in_week == 0 {
    longest_left_alone(past, edit rng)
  } else {
    past[past.size - 1].belonging
  }

  choices = moves.filter_map(
    (_, move) => if move.belonging == belonging and can_follow(past, move) { move } else { none }
  )
  rng.choice(choices) else panic("the house has nothing to say about {belonging}")
}

// A belonging that the feud has never had comes before any that it has.
fn longest_left_alone(past: [Move], edit rng: Rng) -> Text {
  claim has_waited_its_turn(past, result)

  var candidates = messages.belongings
  rng.shuffle(edit candidates)
  chosen = candidates.min_by(belonging => last_night_about(past, belonging))
    else panic("there's nothing to take")
  prove every other in messages.belongings {
    last_night_about(past, chosen) <= last_night_about(past, other)
  }

  chosen
}

// Returns an index in `past`, or -1 for a belonging that the feud has never had.
fn last_night_about(past: [Move], belonging: Str) -> Int {
  claim result == -1 or (0 <= result < past.size and past[result].belonging == belonging)
  claim every index, move in past {
    if move.belonging == belonging { index <= result }
  }

  past.find_last_where(move => move.belonging == belonging) else -1
}

// Every other belonging has had a night since this one last did, if it ever has.
spec fn has_waited_its_turn(past: [Move], belonging: Str) -> Bool {
  every index, move in past {
    if move.belonging == belonging {
      every other in messages.belongings {
        any later in index..past.size { past[later].belonging == other }
      }
    }
  }
}
