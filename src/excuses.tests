import ./helpers { floor_words }

fn lines(creak: Str, stage: Stage, scapegoat: Str) -> List<Text> {
  choices(creak, stage, scapegoat).flat_map(excuse => excuse.wordings)
}

test "the parent can make the spec's excuse" {
  expect lines("YOUR", :cozy, "pipes").has("That's only the pipes, dear, they often say YOUR,")
}

test "an excuse makes room for a longer word" {
  expect lines("REMOTE", :cozy, "owls").has("That's only the owls, dear, they mutter REMOTE,")
}

test "a tailored excuse is kept for its own creak" {
  line = "There was an old woman who lived in a SHOE,"
  expect lines("SHOE", :strained, "pipes").has(line)
  expect not lines("SOCK", :strained, "pipes").has(line)
}

test "every wording of every excuse scans, with every creak and scapegoat" {
  set_time_limit(120s)
  stage = each(Stage.all)
  scapegoat = each(fillers.scapegoats)
  for creak in floor_words() {
    expect lines(creak, stage, scapegoat).filter(line => not verse.scans(line)) == []
  }
}

test "every excuse suits some creak" {
  stage = each(Stage.all)
  usable =
    floor_words().flat_map(creak => choices(creak, stage, "pipes").map(excuse => excuse.pattern))
  expect sections.entries(excuses, stage.name).filter(pattern => not usable.has(pattern)) == []
}

test "every cozy excuse names the scapegoat, so that later ones can refer to it" {
  expect sections.entries(excuses, "cozy").all(pattern => pattern.contains("<them>"))
}
