// The second line of a couplet, which rhymes the creak away.
import ./sections { Sections }
import ./stages { Stage }
import ./verse

const replies: Sections = sections.load("replies.txt")

// Returns the lines of this stage that rhyme with the creak.
pub fn choices(creak: Str, stage: Stage) -> List<Text> {
  claim every line in result { is_of_stage(line, stage) }

  sections.entries(replies, stage.name).filter(line => verse.ends_in_rhyme(line, creak))
}

pub spec fn is_of_stage(line: Str, stage: Stage) -> Bool {
  sections.listed(replies, stage.name).has(line)
}
