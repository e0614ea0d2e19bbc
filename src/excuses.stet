// The first line of a couplet, in which the parent explains why the house just said that.
import ./fillers
import ./patterns
import ./sections { Sections }
import ./stages { Stage }
import ./verse

const excuses: Sections = sections.load("excuses.txt")

pub data Excuse {
  pattern: Text,         // Tells one excuse from another, whatever word each is explaining.
  wordings: List<Text>,  // These differ only in their pet names.
}

// Whether the excuse was written for one creak, and fits no other. Any other excuse has a gap for
// the creak, <DUM> or <daDUM>, and both of those end in "DUM>".
pub fn Excuse.is_tailored(self) -> Bool { not @pattern.contains("DUM>") }

// Returns the excuses of this stage that can end on the creak.
pub fn choices(creak: Str, stage: Stage, scapegoat: Str) -> List<Excuse> {
  claim every excuse in result {
    every line in excuse.wordings { is_of_stage(line, creak, stage, scapegoat) }
  }

  phrases = phrases_for(creak, scapegoat)
  sections.entries(excuses, stage.name).filter_map(pattern => {
    wordings = patterns.expand(pattern, phrases).filter(line => verse.last_word(line) == creak)
    if wordings.is_empty() { none } else { Excuse { pattern, wordings } }
  })
}

// Whether the line is a wording of one of the patterns under the stage's heading.
pub spec fn is_of_stage(line: Str, creak: Str, stage: Stage, scapegoat: Str) -> Bool {
  any pattern in sections.listed(excuses, stage.name) {
    patterns.expand(pattern, phrases_for(creak, scapegoat)).has(line)
  }
}

fn phrases_for(creak: Str, scapegoat: Str) -> Sections {
  marks = verse.stress_marks(creak) else panic("stresses.txt doesn't have {creak}")
  starts_lightly = marks.size > 1 and marks.starts_with("x")
  var phrases = fillers.phrases
  phrases["them"] = [scapegoat]
  phrases["DUM"] = if starts_lightly { [] } else { [creak] }
  phrases["daDUM"] = if starts_lightly { [creak] } else { [] }
  phrases
}
