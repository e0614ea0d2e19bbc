// What the house wants: every sentence that it can say, and which one a seed gets.
import random
import ./patterns
import ./sections { Sections }

pub data Message { grievance: Text, words: List<Text>, end_mark: EndMark }

pub type EndMark = Text where it == "." or it == "?", "a message ends in . or ?"

const forms: Sections = sections.load("messages.txt")
const return_forms: Sections = sections.load("returns.txt")
const things: Sections = sections.load("things.txt")

// What a feud can be about, such as OTHER SOCK.
pub const belongings: List<Text> = patterns.expand("<belonging>", things)

// All of a message but its words.
data Gist { grievance: Text, end_mark: EndMark }

// Every message, shuffled so that neighboring seeds don't sound alike. The words are the key, which
// is how a proof knows that no two messages have the same ones.
const deck: Map<List<Text>, Gist> = shuffled_messages()

fn shuffled_messages() -> Map<List<Text>, Gist> {
  var cards = fill_in(forms, things).map(
    message => (message.words, Gist { grievance: message.grievance, end_mark: message.end_mark })
  )

  var rng = random.new(0)
  rng.shuffle(edit cards)
  shuffled = Map.of_pairs(cards)
  if shuffled.size != cards.size { panic("messages.txt gives the same words twice") }
  shuffled
}

fn fill_in(book: Sections, phrases: Sections) -> List<Message> {
  var filled = List<Message>()
  for grievance, sentences in book {
    for sentence in sentences.flat_map(form => patterns.expand(form, phrases)) {
      end = sentence.size - 1
      words: List<Text> = sentence[..end].words().map(word => "{word}")
      filled.push(Message { grievance, words, end_mark: sentence[end..] })
    }
  }

  filled
}

// Returns the messages of this kind, which has to be one that names a belonging.
pub fn about(belonging: Str, grievance: Str) -> List<Message> {
  fill_in(forms.filter((heading, _) => heading == grievance), with_only(belonging))
}

// Returns the ways that the house can give the belonging back. These aren't in the deck.
pub fn returns_of(belonging: Str) -> List<Message> { fill_in(return_forms, with_only(belonging)) }

fn with_only(belonging: Str) -> Sections {
  var phrases = things
  phrases["belonging"] = [belonging]
  phrases
}

// Returns the deck: every message that a seed can get.
pub fn all() -> List<Message> { List.filled_by(deck.size, place => message_at(place)) }

pub fn for_seed(seed: Int) -> Message {
  // The words keep their own grievance and end mark, and don't get another message's.
  claim deck.get(result.words) == Gist { grievance: result.grievance, end_mark: result.end_mark }

  message_at(place_in_deck(seed, deck.size))
}

fn message_at(place: Size) -> Message {
  gist = deck.value_at(place)
  Message { grievance: gist.grievance, words: deck.key_at(place), end_mark: gist.end_mark }
}

fn place_in_deck(seed: Int, deck_size: Int) -> Int {
  require deck_size > 0
  claim 0 <= result < deck_size

  seed.floor_mod(deck_size)
}

// Two seeds get different words, unless they're at least a whole deck apart.
pub proof fn near_seeds_differ(first: Int, second: Int) {
  require first < second < first + deck.size
  claim for_seed(first).words != for_seed(second).words
}

// Without this, a deck of one message would satisfy the claim above.
pub proof fn the_deck_is_large() { claim deck.size >= 2_000 }

pub fn Message.sentence(self) -> Text {
  // The child says the floor's words, in order, with nothing but an end mark besides.
  claim result == @words.join(" ") + "." or result == @words.join(" ") + "?"

  @words.join(" ") + @end_mark
}
