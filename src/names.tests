import ./helpers { lines_of_verse, sung_by_hand }

test "a name has 2 to 12 letters, not counting its hyphen" {
  expect is_name(each("Bo", "Jack", "Ro-sie", "J-o", "Az", "Za", "Abcdefghijkl", "Abcdefghijk-l"))
  expect not is_name(each("", "J", "Abcdefghijklm", "Abcdef-ghijklm"))
}

test "a name is a capital and then small letters, from A to Z" {
  expect not is_name(each("jack", "JACK", "McKay", "Mary-Jo", "Zoë", "Émile", "Jo Jo", "Jack\n"))
}

test "a name has at most one hyphen, between two letters" {
  expect not is_name(each("E-li-za", "Ro--sie", "-Rosie", "Rosie-", "J-", "-"))
}

test "a name is printed without its hyphen" {
  expect printed("Ro-sie") == "Rosie" and printed("Jack") == "Jack"
}

test "a name is sung for a pet name with as many syllables, and the others stay" {
  pipes = "That's only the pipes, dear, they often say YOUR,"
  expect sung_to("Jack", pipes) == "That's only the pipes, Jack, they often say YOUR,"
  expect sung_to("Ro-sie", pipes) == pipes

  truth = "and the truth is, my darling, I simply don't know."
  expect sung_to("Ro-sie", truth) == "and the truth is, my Rosie, I simply don't know."
  expect sung_to("Jack", truth) == truth
}

test "the same words stay where they don't address the child" {
  expect sung_to("Jack", "The pipes are in love, love. Significant OTHER,")
    == "The pipes are in love, Jack. Significant OTHER,"

  line = each(
    "and each lamb on the hill is asleep by its mother.",
    "and the stars are like dear little, sweet little... uh.",
    "And so blah, blah, a pumpkin, and blah, a glass SLIPPER,",
  )
  expect sung_to(each("Jack", "Ro-sie"), line) == line
}

test "the comma before an address may be inside a quotation" {
  expect sung_to("Jack", `and the word is "historic," my sweet, not "possessed."`)
    == `and the word is "historic," my Jack, not "possessed."`
}

test "a pet name that's the rhyme stays" {
  line = each(
    "and I'm losing a quarrel with lumber, my sweet.",
    "and I'm making this up as I go, little love.",
    "and I'm new at this, darling, so work with me, kid.",
  )
  expect sung_to("Jack", line) == line
}

test "every line of verse is sung as it would be by hand" {
  name: Name = each("Jack", "Ro-sie")
  expect lines_of_verse().filter(line => sung_to(name, line) != sung_by_hand(name, line)) == []
}

// These two names are in stresses.txt, so the ear can judge the lines that have them.
test "every line of verse keeps its meter and its rhyme" {
  name: Name = each("Phil", "Ted-dy")
  for line in lines_of_verse() {
    sung = sung_to(name, line)
    expect verse.scans(sung) and verse.last_word(sung) == verse.last_word(line)
  }
}

test "every pet name is stressed as some name is" {
  stresses: List<Text?> = [some("?"), some("/x")]
  expect fillers.pet_names.keys().filter(word => not stresses.has(verse.stress_marks(word))) == []
}
