// The lines that were sung on the week's earlier nights. Lines that differ only in pet name,
// child's name or scapegoat count as the same.
import ./fillers
import ./names
import ./verse

pub type Heard { outlines: Set<Text> }

pub fn Heard.of(lines: [Text]) -> Heard {
  Heard { outlines: Set.of(lines.map(line => outline(line))) }
}

pub fn Heard.has(self, line: Str) -> Bool {
  // Outlining a line takes time, which is saved on night 1 and on any night without a diary.
  not @outlines.is_empty() and @outlines.has(outline(line))
}

// Returns the line with the same pet name and scapegoat as every other. A creak is in capitals, so
// LOVE isn't taken for a pet name. The diary doesn't say whose name was sung, so a name is known by
// where it stands, and Uncle Gav isn't taken for the child.
fn outline(line: Str) -> Text {
  words = line.words().list()
  outlined = List.filled_by(words.size, place => {
    written = words[place]
    word = verse.without_punctuation(written)
    if fillers.pet_names.has(word) or (names.is_name(word) and names.is_address(words, place)) {
      written.replace(word, "dear")
    } else if fillers.scapegoats.has(word) {
      written.replace(word, "pipes")
    } else {
      "{written}"
    }
  })

  outlined.join(" ")
}
