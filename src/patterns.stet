// A pattern stands for several texts. `[a|b]` is either a or b, and `<name>` is any of the
// patterns under that heading. Brackets can hold names, but not other brackets.
import ./sections { Sections }

// Returns every text that the pattern stands for. A name with no entries stands for none.
pub fn expand(pattern: Str, phrases: Sections) -> List<Text> {
  start = pattern.find_in(openers) else return [pattern]
  is_name = pattern[start] == '<'
  (inside, after) = pattern[start + 1..].cut(if is_name { '>' } else { ']' })
  rest = after else panic("a bracket isn't closed: {pattern}")
  choices: List<Text> = if is_name {
    sections.entries(phrases, inside)
  } else {
    inside.split('|').map(part => "{part}")
  }

  endings = expand(rest, phrases)
  var texts = List<Text>()
  for choice in choices {
    for middle in expand(choice, phrases) {
      for ending in endings { texts.push("{pattern[..start]}{middle}{ending}") }
    }
  }

  texts
}

const openers = ascii_set("[<")

test "a pattern gives every combination of its choices" {
  expect expand("hush", Sections()) == ["hush"]
  expect expand("[a|the] [|old ]owl", Sections())
    == ["a owl", "a old owl", "the owl", "the old owl"]
}

test "a name gives the patterns under its heading" {
  phrases = sections.parse("beast:\n  owl\n  [big|wee] mouse\n")
  expect expand("[<beast>|me]!", phrases) == ["owl!", "big mouse!", "wee mouse!", "me!"]
}

test "a name with no entries rules out just its own choice" {
  var phrases = Sections()
  phrases["nothing"] = []
  expect expand("say [a <nothing>|b]", phrases) == ["say b"]
}
