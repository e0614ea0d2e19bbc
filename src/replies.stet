// The second line of a couplet, which rhymes the creak away.
import ./sections { Sections }
import ./stages { Stage }
import ./verse

const replies: Sections = sections.load("replies.txt")

// Returns the lines of this stage that rhyme with the creak.
pub fn choices(creak: Str, stage: Stage) -> List<Text> {
  sections.entries(replies, stage.name).filter(line => verse.ends_in_rhyme(line, creak))
}
