import ./helpers { floor_messages, floor_words }
import ./messages

// The composer never goes back on a choice. So each creak needs more replies than the creaks before
// it could have used up, or some seed would leave the parent speechless.
test "no run of choices uses up the replies, in any message" {
  var on_hand = Map<(Text, Stage), List<Text>>()
  for creak in floor_words() {
    for stage in Stage.all { on_hand[(creak, stage)] = replies.choices(creak, stage) }
  }

  var short_of = Set<(Text, Stage)>()
  for message in floor_messages() {
    var earlier = List<List<Text>>()
    for step, creak in message.words {
      need = (creak, stages.at_step(step, message.words.size))
      lines = on_hand.get(need) else panic("{creak} isn't a floor word")
      rivals = earlier.count(theirs => theirs.any(line => lines.has(line)))
      if lines.size <= rivals { short_of.add(need) }
      earlier.push(lines)
    }
  }

  expect short_of.keys() == []
}

test "every creak has enough excuses for the longest hall" {
  longest = floor_messages().map(message => message.words.size).max() else panic("no messages")
  stage = each(Stage.all)
  for creak in floor_words() {
    expect excuses.choices(creak, stage, "pipes").count(excuse => not excuse.is_tailored())
      >= longest
  }
}

test "each couplet comes from its own stage of the hall" (seed: Int) {
  var rng = random.new(seed)
  creaks = messages.for_seed(seed).words
  song = compose(creaks, Heard.of([]), edit rng)
  scapegoat = fillers.scapegoats.first_where(name => song[0].excuse.contains(" {name}"))
    else panic("the song opens with nothing to blame")

  for step, couplet in song {
    stage = stages.at_step(step, creaks.size)
    expect replies.choices(creaks[step], stage).has(couplet.reply)
    expect excuses.choices(creaks[step], stage, scapegoat)
      .any(excuse => excuse.wordings.has(couplet.excuse))
  }
}

test "no excuse is made twice in a night, even for different words" (seed: Int) {
  var rng = random.new(seed), parent = Parent { scapegoat: "pipes" }, made = Set<Text>()
  for creak in "WE HAVE YOUR RED SOCK AND IT IS NOT IN THE BIN".words() {
    line = parent.next_excuse(creak, :cozy, Heard.of([]), edit rng)
    excuse = excuses.choices(creak, :cozy, "pipes").first_where(one => one.wordings.has(line))
      else panic("not an excuse: {line}")
    made.add(excuse.pattern)
  }

  expect made.size == 12
}

test "a floor that repeats itself gets new lines each time" (seed: Int) {
  var rng = random.new(seed)
  song = compose(List.filled(12, "WE"), Heard.of([]), edit rng)
  expect Set.of(song.map(couplet => couplet.excuse)).size == 12
  expect Set.of(song.map(couplet => couplet.reply)).size == 12
}

// Every line that could be sung for SOCK, with the owls to blame.
fn lines_for_sock() -> List<Text> {
  Stage.all.flat_map(
    stage => replies.choices("SOCK", stage)
      + excuses.choices("SOCK", stage, "owls").map(excuse => excuse.wordings[0])
  )
}

test "the last fresh lines are found, even if the excuse is a tailored one" (seed: Int) {
  excuse = each(
    "It's a puppet. Hello! I'm a whispering SOCK,",
    "I didn't hear anything, least of all SOCK,",
  )
  reply = "and I'm fine, I just thought I would stand here and rock."
  heard = Heard.of(lines_for_sock().filter(line => line != excuse and line != reply))
  var rng = random.new(seed)
  last = compose(["WE", "HID", "SOCK"], heard, edit rng)[2]
  expect last.excuse == excuse and last.reply == reply
}

test "with no fresh line left, an earlier night's comes back, and never tonight's" (seed: Int) {
  var rng = random.new(seed)
  heard = Heard.of(lines_for_sock())
  sung = compose(List.filled(6, "SOCK"), heard, edit rng).flat_map(one => [one.excuse, one.reply])
  expect sung.all(line => heard.has(line)) and Set.of(sung).size == 12
}
