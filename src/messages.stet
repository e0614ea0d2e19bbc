// What the house wants: every sentence that it can say, and which one a seed gets.
import random
import ./patterns
import ./sections { Sections }

pub data Message { grievance: Text, words: List<Text>, end_mark: EndMark }

pub type EndMark = Text where it == "." or it == "?", "a message ends in . or ?"

const forms: Sections = sections.load("messages.txt")
const things: Sections = sections.load("things.txt")

// Every message, once each. They're shuffled so that neighboring seeds don't sound alike.
pub const deck: List<Message> = shuffled_messages()

fn shuffled_messages() -> List<Message> {
  var all = List<Message>()
  for grievance, sentences in forms {
    for sentence in sentences.flat_map(form => patterns.expand(form, things)) {
      end = sentence.size - 1
      words: List<Text> = sentence[..end].words().map(word => "{word}")
      all.push(Message { grievance, words, end_mark: sentence[end..] })
    }
  }

  var rng = random.new(0)
  rng.shuffle(edit all)
  all
}

pub fn for_seed(seed: Int) -> Message { deck[place_in_deck(seed, deck.size)] }

fn place_in_deck(seed: Int, deck_size: Int) -> Int {
  require deck_size > 0
  claim 0 <= result < deck_size

  seed.floor_mod(deck_size)
}

// Two seeds get different places, unless they're at least a whole deck apart.
pub proof fn near_seeds_differ(first: Int, second: Int, deck_size: Int) {
  require first < second < first + deck_size
  claim place_in_deck(first, deck_size) != place_in_deck(second, deck_size)
}

pub fn Message.sentence(self) -> Text {
  // The child says the floor's words, in order, with nothing but an end mark besides.
  claim result == @words.join(" ") + "." or result == @words.join(" ") + "?"

  @words.join(" ") + @end_mark
}
