import ./helpers { floor_words, lines_of }

test "the spec's reply answers YOUR, and not SOCK" {
  reply = "and that's only a coat coming in through the door."
  expect choices("YOUR", :cozy).has(reply) and not choices("SOCK", :cozy).has(reply)
}

test "every reply scans" {
  expect lines_of(replies).filter(line => not verse.scans(line)) == []
}

test "every reply rhymes with something that the floor can say" {
  creaks = floor_words()
  expect lines_of(replies).filter(line => not creaks.any(creak => verse.ends_in_rhyme(line, creak)))
    == []
}

test "no reply is in the songbook twice" {
  expect Set.of(lines_of(replies)).size == lines_of(replies).size
}

test "every creak has a reply at every stage" {
  stage = each(Stage.all)
  expect floor_words().filter(creak => choices(creak, stage).is_empty()) == []
}
