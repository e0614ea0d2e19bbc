import ./excuses
import ./helpers { is_sung, named_by_hand, sample_diary, sung_on }
import ./messages
import ./replies

fn said_on(pages: [Text]) -> Text { pages[pages.size - 1].lines()[4].trim() }

// These are written out here, and not taken from heard.stet.
const swappable_words = """
  pipes drains owls moths geese frogs trees dear love pet lamb darling sweetheart pumpkin poppet
  dumpling treasure angel button sweet dove bunny lambkin precious
  """

fn bare(line: Str) -> Text {
  line.split_in(ascii_set(" ,.")).filter(word => not swappable_words.words().has(word)).join(" ")
}

// Plays on from the diary's text, and checks each night against what's added to it.
fn expect_good_nights(start: Str, night_count: Size) {
  var text = "{start}"
  for _ in 0..night_count {
    night = plan(diary.parse(text))
    done = text.count("\nWeek ")
    heading = "Week {done / 7 + 1}, Night {done % 7 + 1}"
    second_line = if done == 0 {
      ""
    } else {
      "Last night the floor said: {text.lines().last() else ""}"
    }

    expect night.pages[0].starts_with("{text.lines()[0]}, {heading}\n{second_line}\n")

    sung = sung_on(night.pages)
    expect night.diary_after == "{text}\n{heading}\n{sung.join("\n")}\n{said_on(night.pages)}\n"

    this_week = text.cut_text("\nWeek {done / 7 + 1}, Night 1\n").1 else ""
    earlier = Set.of(this_week.lines().map(line => bare(line)))
    expect sung.filter(line => earlier.has(bare(line))) == []
    expect Set.of(sung.map(line => bare(line))).size == sung.size
    text = night.diary_after
  }
}

test "each night is written as it was sung, and has no line from earlier in its week" (
  number: Int,
) {
  set_time_limit(120s)
  expect_good_nights(Diary.new(number).text, 8)
}

test "a week about any belonging has no line twice" {
  set_time_limit(120s)
  expect_good_nights(Diary.new(12).text, 7 * messages.belongings.size)
}

// The second diary never hears a name, so the test above shows that neither has a line twice.
test "a feud with names is the one that would have been played without them" {
  set_time_limit(120s)
  children: List<Name?> = [some("Jack"), some("Ro-sie"), none, some("Gav"), some("Ted-dy")]
  var named = Diary.new(12), plain = Diary.new(12)
  for index in 0..7 * messages.belongings.size {
    name = children[index % children.size]
    night = plan(named, name)
    without = plan(plain)
    expect night.pages == without.pages.map(page => as_named(name, page))
    expect night.diary_after == named.text + as_named(name, without.diary_after[plain.text.size..])
    named = diary.parse(night.diary_after)
    plain = diary.parse(without.diary_after)
  }
}

fn as_named(name: Name?, text: Str) -> Text {
  if name is some(given) { named_by_hand(given, text) } else { "{text}" }
}

test "a diary that was written by hand is played on from any night" {
  expect_good_nights(sample_diary(each(0..=8)), 7)
}

test "the opening page has the title, and last night's message directly below it" {
  expect plan(diary.parse(sample_diary(1))).pages[0].lines()[..3] == [
    "LULLABY WITH FLOORBOARDS, No. 7, Week 1, Night 2",
    "Last night the floor said: WE HAVE YOUR OTHER SOCK.",
    "",
  ]
}

test "a diary keeps its own line ends, and gets back a last one that was dropped" {
  text = sample_diary(2)
  added = plan(diary.parse(text)).diary_after[text.size..]
  from_windows = text.replace("\n", "\r\n")
  expect plan(diary.parse(from_windows)).diary_after == from_windows + added
  expect plan(diary.parse(text.trim())).diary_after == text + added
}

// Night 6 always opens on YOUR. Five nights have room for all the cozy lines that suit it.
test "a diary that was edited to use up every line still gets a whole night" {
  var spoilers = replies.choices("YOUR", :cozy)
    + excuses.choices("YOUR", :cozy, "owls").map(excuse => excuse.wordings[0])
  spent = Set.of(spoilers.map(line => bare(line)))
  var text = ""
  for line in sample_diary(5).lines() {
    text.add("{if is_sung(line) { spoilers.pop() else "la la" } else { "{line}" }}\n")
  }

  expect spoilers == []
  night = plan(diary.parse(text))
  expect sung_on(night.pages)[..2].all(line => spent.has(bare(line)))
  expect diary.parse(night.diary_after).moves.size == 6
}
