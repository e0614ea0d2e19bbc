import ./excuses
import ./messages { Message }
import ./sections { Sections }
import ./stages { Stage }

// Every line of a file that's laid out in sections, whatever heading it's under.
pub fn lines_of(file: Sections) -> List<Text> { file.values().flat_map(lines => lines) }

pub fn songbook_lines(file_name: Str) -> List<Text> { lines_of(sections.load(file_name)) }

// The narrator's lines in the songbook.
pub fn lines_of_prose() -> List<Text> {
  songbook_lines("narration.txt") + songbook_lines("aftermaths.txt")
}

// All that the floor can say, with a diary or without.
pub fn floor_messages() -> List<Message> {
  messages.all() + messages.belongings.flat_map(belonging => messages.returns_of(belonging))
}

// Every word that the floor can say, once each.
pub fn floor_words() -> List<Text> {
  Set.of(floor_messages().flat_map(message => message.words)).keys()
}

// Every reply, and every wording of every excuse, with the pipes to blame. The excuses that suit
// any creak come with three: one of each stress, and one that's spelled like a pet name.
pub fn lines_of_verse() -> List<Text> {
  var lines = songbook_lines("replies.txt")
  for creak in floor_words() {
    for excuse in Stage.all.flat_map(stage => excuses.choices(creak, stage, "pipes")) {
      if excuse.is_tailored() or ["OTHER", "REMOTE", "LOVE"].has(creak) {
        lines.extend(excuse.wordings)
      }
    }
  }

  lines
}

// Tells the sung lines from the others on a page or in a diary: an excuse ends in a comma, and a
// reply begins with "and".
pub fn is_sung(line: Str) -> Bool { line.ends_with(",") or line.trim().starts_with("and ") }

test "every line of verse looks sung, and no line of prose does" {
  expect lines_of_verse().filter(line => not is_sung(line)) == []
  expect lines_of_prose().filter(line => is_sung(line)) == []
}

// What a step's page shows. The two sung lines are without their indent.
pub data StepPage { footstep: Text, creak: Text, voice: Text, excuse: Text, reply: Text }

// Takes all of a night's pages, and reads those between the opening and the crib.
pub fn step_pages(night: [Text]) -> List<StepPage> {
  night[1..night.size - 1].map(page => read_step_page(page) else panic("an odd page: {page}"))
}

fn read_step_page(page: Str) -> StepPage? {
  ["", footstep, noise, voice, "", excuse, reply, "", hall] = page.lines() else return none
  if [footstep, noise, voice, hall].any(line => line.starts_with(" ")) { return none }
  StepPage {
    footstep,
    creak: try noise.cut_text(": ").1,
    voice,
    excuse: try excuse.strip_prefix("    "),
    reply: try reply.strip_prefix("    "),
  }
}

// The lines that are sung on a night's pages, in order.
pub fn sung_on(night: [Text]) -> List<Text> {
  step_pages(night).flat_map(step => [step.excuse, step.reply])
}

// A plain model of singing a name. It goes by lists that were made by reading the songbook, and
// not by commas or stresses.txt.
pub fn sung_by_hand(name: Str, line: Str) -> Text {
  swappable = if name.has('-') {
    "darling sweetheart pumpkin poppet dumpling treasure angel button bunny lambkin precious"
  } else {
    "dear love pet lamb sweet dove"
  }

  var sung = "{line}"
  for phrase in keep_their_pet_names { sung = sung.replace(phrase, phrase.replace(" ", "_")) }
  for pet_name in swappable.words() {
    for after in [",", ".", " "] {
      sung = sung.replace(" {pet_name}{after}", " {name.replace("-", "")}{after}")
    }
  }

  sung.replace("_", " ")
}

// The same for pages, or a diary. Prose that isn't the line at the crib stays as it is.
pub fn named_by_hand(name: Str, text: Str) -> Text {
  text.split('\n')
    .map(line => {
      if line == "The child sighs, and sleeps soundly on." {
        "{name.replace("-", "")} sighs, and sleeps soundly on."
      } else if is_sung(line) {
        sung_by_hand(name, line)
      } else {
        "{line}"
      }
    })
    .join("\n")
}

const keep_their_pet_names: List<Text> = [
  // These don't address the child.
  "in love",
  "yawning out sweet",
  "the bunny is",
  "dear little, sweet little",
  "each lamb",
  "on a dove",
  "sort of dove",
  "kept the dove",
  "I love you",
  "blah, a pumpkin",

  // These do, but they're the rhyme.
  "lumber, my sweet.",
  "go, little love.",
]

const eight_nights: [u8] = embed "../test/eight_nights.txt"

// The first nights of diary No. 7, which was written by hand. It has up to eight.
pub fn sample_diary(night_count: Size) -> Text {
  paragraphs = eight_nights.utf8_lossy().trim().split_text("\n\n").map(part => "{part}")
  paragraphs[..night_count + 1].join("\n\n") + "\n"
}

const six_nights_file: [u8] = embed "../test/six_nights.txt"

// Diary No. 12, as the program wrote it.
pub const six_nights: Text = six_nights_file.utf8_lossy()
