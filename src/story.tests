import ./helpers { StepPage, floor_messages, lines_of_prose, named_by_hand, step_pages, sung_on }
import ./diary { Diary }
import ./patterns
import ./stages { Stage }
import ./tonight
import ./verse

fn expect_a_good_night(seed: Int) {
  expect_good_pages(pages(seed), messages.for_seed(seed).sentence())
}

// Reads the pages as a player would, and checks every rule that shows on them.
fn expect_good_pages(night: [Text], sentence: Str) {
  steps = step_pages(night)
  for step in steps {
    expect step.excuse.ends_with(" {step.creak},") and verse.ends_in_rhyme(step.reply, step.creak)
    expect verse.scans(step.excuse) and verse.scans(step.reply)
  }

  creaks = steps.map(step => step.creak)
  sung = sung_on(night)
  expect Set.of(sung).size == sung.size
  expect night[0].contains("It is {creaks.size} steps to the crib")

  ending = night[night.size - 1].lines()
  expect ending[1].starts_with("You lower the child onto the mattress")
  expect verse.words(ending[4]) == creaks
  expect ending[4].trim() == sentence
  expect ending[6].contains("sleeps soundly")

  expect_the_parent_to_wear_down(steps)
  expect_the_hall_to_follow_the_steps(night[..night.size - 1])
  expect sections.entries(aftermaths, grievance_of(ending[4].trim())).has(ending[7])
  expect ending.size == 8
}

const reply_book: Sections = sections.load("replies.txt")

// This goes by the lines that are printed, and doesn't ask `stages.at_step`.
fn expect_the_parent_to_wear_down(steps: [StepPage]) {
  var heard = List<Stage>()
  for step in steps {
    stage = Stage.all.first_where(one => sections.entries(reply_book, one.name).has(step.reply))
      else panic("not a reply: {step.reply}")
    expect sections.entries(narration, "{stage.name} step").has(step.footstep)
    expect sections.entries(narration, "{stage.name} voice").has(step.voice)
    heard.push(stage)
  }

  heard.dedup()
  expect heard == [:cozy, :strained, :threadbare]
}

// Takes every page that ends in a prompt.
fn expect_the_hall_to_follow_the_steps(prompting_pages: [Text]) {
  for steps_taken, page in prompting_pages {
    last_line = page.lines().last() else panic("an empty page")
    (boards, some(prompt)) = last_line.cut_text(" crib    ") else panic("no crib: {last_line}")
    (behind, some(ahead)) = boards.cut('@') else panic("no parent: {boards}")
    steps_left = prompting_pages.size - 1 - steps_taken
    expect behind.count("_") == steps_taken and ahead.count("_") == steps_left
    expect prompt
      == if steps_left == 0 { "[Enter: lay the child down]" } else { "[Enter: take a step]" }
  }
}

// Each sentence and its heading, straight from the songbook and not from `Message.grievance`.
const grievance_by_sentence: Map<Text, Text> = read_grievances()

fn read_grievances() -> Map<Text, Text> {
  things = sections.load("things.txt")
  var grievances = Map<Text, Text>()
  for file_name in ["messages.txt", "returns.txt"] {
    for grievance, forms in sections.load(file_name) {
      for sentence in forms.flat_map(form => patterns.expand(form, things)) {
        grievances[sentence] = grievance
      }
    }
  }

  grievances
}

fn grievance_of(sentence: Str) -> Text {
  grievance_by_sentence.get(sentence) else panic("not in the songbook: {sentence}")
}

test "every message makes a good night" {
  set_time_limit(120s)
  for seed in 0..messages.all().size { expect_a_good_night(seed) }
}

test "any seed makes a good night" (seed: Int) { expect_a_good_night(seed) }

test "every night of a feud is a good night, through all the belongings" {
  set_time_limit(120s)
  var so_far = Diary.new(each(7, Int.min_value()))
  for _ in 0..7 * (messages.belongings.size + 1) {
    night = tonight.plan(so_far)
    expect_good_pages(night.pages, night.diary_after.lines().last() else panic("an empty diary"))
    so_far = diary.parse(night.diary_after)
  }
}

test "the same seed tells the same night" (seed: Int) { expect pages(seed) == pages(seed) }

test "a name changes only the pet names and the line at the crib" (seed: Int) {
  name: Name = each("Jack", "Ro-sie")
  expect pages(seed, name) == pages(seed).map(page => named_by_hand(name, page))
}

test "a message that comes round again is sung differently" {
  expect pages(3)[1..] != pages(3 + messages.all().size)[1..]
}

test "the narrator has enough lines for each stage of every hall" {
  for step_count in Set.of(floor_messages().map(message => message.words.size)) {
    hall = List.filled_by(step_count, step => stages.at_step(step, step_count))
    for stage in hall {
      needed = hall.count(other => other == stage)
      expect sections.entries(narration, "{stage.name} step").size >= needed
      expect sections.entries(narration, "{stage.name} voice").size >= needed
    }
  }
}

// The other checks go by the songbook's headings, and wouldn't notice if two were swapped.
test "each stage's headings have lines of that mood under them" {
  samples: List<(Stage, Text, Text, Text, Text)> = [
    (:cozy, "glide", "soft as flannel", "they [often say", "the duck is too sleepy"),
    (:strained, "feint", "a fixed smile", "went to night school", "that extra stair"),
    (:threadbare, "on your knees", "your teeth", "have a lawyer", "run out of reasons"),
  ]

  for (stage, footstep, voice, excuse, reply) in samples {
    expect mentions(narration, "{stage.name} step", footstep)
    expect mentions(narration, "{stage.name} voice", voice)
    expect mentions(sections.load("excuses.txt"), stage.name, excuse)
    expect mentions(reply_book, stage.name, reply)
  }
}

fn mentions(file: Sections, heading: Str, phrase: Str) -> Bool {
  sections.entries(file, heading).any(line => line.contains(phrase))
}

test "no line of prose is in the songbook twice, so the narrator can't run out early" {
  lines = lines_of_prose()
  expect Set.of(lines).size == lines.size
}
