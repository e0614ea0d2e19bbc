// Reads the songbook's files, which are all lists of lines under headings:
//
//     # A comment
//     heading:
//       an entry
//       another entry

pub type Sections = Map<Text, List<Text>>

const songbook = embed "../songbook/"

// Only constants call this, so a mistake in the songbook stops the build.
pub fn load(file_name: Str) -> Sections {
  for (name, bytes) in songbook {
    if name == file_name { return parse(bytes) }
  }

  panic("the songbook has no file {file_name}")
}

pub fn parse(file: [u8]) -> Sections {
  text = file.utf8() else panic("a songbook file isn't UTF-8")
  var sections = Sections(), heading: Str? = none
  for line in text.lines() {
    if line.is_blank() or line.trim().starts_with("#") { continue }
    if line.starts_with(" ") {
      name = heading else panic("an entry comes before any heading: {line}")
      sections.get_or_insert(name, []).push(line.trim())
    } else {
      heading = line.strip_suffix(":") else panic("a heading has no colon: {line}")
    }
  }

  sections
}

pub fn entries(sections: Sections, heading: Str) -> [Text] {
  sections.get(heading) else panic("the songbook has no heading {heading}")
}

// The same for claims, with no entries under a heading that's missing.
pub spec fn listed(sections: Sections, heading: [u8]) -> [Text] { sections.get(heading) else [] }

test "entries are gathered under their headings, without comments or blank lines" {
  sections = parse("# Beasts\nowls:\n  barn\n\n  # Rare\n  snowy owl\nmice:\n  field\n")
  expect sections.keys() == ["owls", "mice"]
  expect entries(sections, "owls") == ["barn", "snowy owl"]
  expect entries(sections, "mice") == ["field"]
}
