// The words that can be swapped without making another line: the scapegoats and the pet names.
import ./patterns
import ./sections { Sections }

// For filling in a pattern that names one of the file's headings.
pub const phrases: Sections = sections.load("fillers.txt")

// What the parent blames, such as the pipes.
pub const scapegoats: List<Text> = patterns.expand("<them>", phrases)

// What the parent calls the child.
pub const pet_names: Set<Text> =
  Set.of(patterns.expand("[<dear>|<darling>|<other pet name>]", phrases))
