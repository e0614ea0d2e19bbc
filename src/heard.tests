import ./excuses
import ./helpers { floor_words, lines_of_verse, songbook_lines }
import ./stages { Stage }

test "another pet name or scapegoat doesn't make another line" {
  heard = Heard.of([
    "That's only the pipes, dear, they often say YOUR,",
    "It's the owls, or a ghost, or the owls. Who cares? OTHER,",
    "  and I'm humming, my angel, from contentment, not shock. ",
  ])

  expect heard.has("That's only the geese, lamb, they often say YOUR,")
  expect heard.has("It's the moths, or a ghost, or the moths. Who cares? OTHER,")
  expect heard.has("and I'm humming, my sweet, from contentment, not shock.")
}

test "another creak makes another line, even if it's spelled like a pet name" {
  heard = Heard.of(["That's only the pipes, dear, they often say LOVE,"])
  expect not heard.has("That's only the pipes, dear, they often say {each("SOCK", "DEAR")},")
}

test "a line that has been reworded is another line" {
  heard = Heard.of([
    "and I'm hanging, my Rosie, by one cozy thread.",
    "and that puddle is only the start of a moat.",
  ])

  expect not heard.has("and my nerves, little poppet, are down to one thread.")
  expect not heard.has("and that scarf with a face is most likely a stoat.")
}

test "a child's name doesn't make another line" {
  heard = Heard.of([
    "That's only the pipes, Jack, they often say YOUR,",
    "and I'm great, little Rosie. I'm doing just great.",
  ])

  expect heard.has("That's only the geese, lamb, they often say YOUR,")
  expect heard.has("and I'm great, little bunny. I'm doing just great.")
}

// Most of these names are also words of the songbook.
test "every line is still known once a name is sung in it" {
  name: names.Name =
    each("Jo", "Ro-sie", "Gav", "Bo", "Ted-dy", "The", "My", "Lit-tle", "Love", "Pipes", "Hence")
  expect lines_of_verse().filter(line => outline(names.sung_to(name, line)) != outline(line)) == []
}

// So a diary with no names in it is heard as it was before there were any.
test "no word of the songbook is taken for the child's name" {
  for line in lines_of_verse() {
    capitalized = verse.words(line).filter(word => word != word.lower_ascii())
    expect verse.words(outline(line)).filter(word => word != word.lower_ascii()) == capitalized
  }
}

// The tests that a week can't run out count each excuse and reply as one line.
test "an excuse is one line however it's worded, and no other excuse is that line" {
  set_time_limit(120s)
  var pattern_by_outline = Map<Text, Text>()
  for creak in floor_words() {
    var outline_by_pattern = Map<Text, Text>()
    for stage in Stage.all {
      for excuse in fillers.scapegoats.flat_map(blamed => excuses.choices(creak, stage, blamed)) {
        for line in excuse.wordings.map(wording => outline(wording)) {
          expect outline_by_pattern.get_or_insert(excuse.pattern, line) == line
          expect pattern_by_outline.get_or_insert(line, excuse.pattern) == excuse.pattern
        }
      }
    }
  }
}

test "no two replies count as the same line" {
  replies = songbook_lines("replies.txt")
  expect Heard.of(replies).outlines.size == replies.size
}
