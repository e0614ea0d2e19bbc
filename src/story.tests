import ./verse

// Reads the pages as a player would, and checks every rule that shows on them.
fn expect_a_good_night(seed: Int) {
  night = pages(seed)
  var creaks = List<Text>(), sung = List<Text>()
  for page in night[1..night.size - 1] {
    ["", _, noise, _, "", excuse, reply, "", _] = page.lines() else panic("an odd page: {page}")
    creak = noise.cut_text(": ").1 else panic("no creak: {page}")
    expect excuse.ends_with(" {creak},")
    expect verse.scans(excuse) and verse.scans(reply) and verse.ends_in_rhyme(reply, creak)
    creaks.push(creak)
    sung.extend([excuse, reply])
  }

  expect Set.of(sung).size == sung.size
  expect night[0].contains("It is {creaks.size} steps to the crib")

  ending = night[night.size - 1].lines()
  expect ending[1].starts_with("You lower the child onto the mattress")
  expect verse.words(ending[4]) == creaks
  expect ending[4].trim() == messages.for_seed(seed).sentence()
  expect ending[6].contains("sleeps soundly")
}

test "every message makes a good night" {
  set_time_limit(120s)
  for seed in 0..messages.deck.size { expect_a_good_night(seed) }
}

test "any seed makes a good night" (seed: Int) { expect_a_good_night(seed) }

test "the same seed tells the same night" (seed: Int) { expect pages(seed) == pages(seed) }

test "a message that comes round again is sung differently" {
  expect pages(3)[1..] != pages(3 + messages.deck.size)[1..]
}

test "the narrator has enough lines for each stage of every hall" {
  for step_count in Set.of(messages.deck.map(message => message.words.size)) {
    hall = List.filled_by(step_count, step => stages.at_step(step, step_count))
    for stage in hall {
      needed = hall.count(other => other == stage)
      expect sections.entries(narration, "{stage.name} step").size >= needed
      expect sections.entries(narration, "{stage.name} voice").size >= needed
    }
  }
}
