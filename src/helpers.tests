import ./excuses
import ./messages { Message }
import ./sections
import ./stages { Stage }

// All that the floor can say, with a diary or without.
pub fn floor_messages() -> List<Message> {
  messages.all() + messages.belongings.flat_map(belonging => messages.returns_of(belonging))
}

// Every word that the floor can say, once each.
pub fn floor_words() -> List<Text> {
  Set.of(floor_messages().flat_map(message => message.words)).keys()
}

// Every reply, and every wording of every excuse, with the pipes to blame. The excuses that suit
// any creak come with three: one of each stress, and one that's spelled like a pet name.
pub fn lines_of_verse() -> List<Text> {
  var lines = sections.load("replies.txt").values().flat_map(replies => replies)
  for creak in floor_words() {
    for excuse in Stage.all.flat_map(stage => excuses.choices(creak, stage, "pipes")) {
      if excuse.is_tailored() or ["OTHER", "REMOTE", "LOVE"].has(creak) {
        lines.extend(excuse.wordings)
      }
    }
  }

  lines
}

// A plain model of singing a name. It goes by lists that were made by reading the songbook, and
// not by commas or stresses.txt.
pub fn sung_by_hand(name: Str, line: Str) -> Text {
  swappable = if name.has('-') {
    "darling sweetheart pumpkin poppet dumpling treasure angel button bunny lambkin precious"
  } else {
    "dear love pet lamb sweet dove"
  }

  var sung = "{line}"
  for phrase in keep_their_pet_names { sung = sung.replace(phrase, phrase.replace(" ", "_")) }
  for pet_name in swappable.words() {
    for after in [",", ".", " "] {
      sung = sung.replace(" {pet_name}{after}", " {name.replace("-", "")}{after}")
    }
  }

  sung.replace("_", " ")
}

// The same for pages, or a diary. Prose that isn't the line at the crib stays as it is.
pub fn named_by_hand(name: Str, text: Str) -> Text {
  text.split('\n')
    .map(line => {
      if line == "The child sighs, and sleeps soundly on." {
        "{name.replace("-", "")} sighs, and sleeps soundly on."
      } else if line.ends_with(",") or line.trim().starts_with("and ") {
        sung_by_hand(name, line)
      } else {
        "{line}"
      }
    })
    .join("\n")
}

const keep_their_pet_names: List<Text> = [
  // These don't address the child.
  "in love",
  "yawning out sweet",
  "the bunny is",
  "dear little, sweet little",
  "each lamb",
  "on a dove",
  "sort of dove",
  "kept the dove",
  "I love you",
  "blah, a pumpkin",

  // These do, but they're the rhyme.
  "lumber, my sweet.",
  "go, little love.",
]

const eight_nights: [u8] = embed "../test/eight_nights.txt"

// The first nights of diary No. 7, which was written by hand. It has up to eight.
pub fn sample_diary(night_count: Size) -> Text {
  paragraphs = eight_nights.utf8_lossy().trim().split_text("\n\n").map(part => "{part}")
  paragraphs[..night_count + 1].join("\n\n") + "\n"
}
