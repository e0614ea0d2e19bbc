import ./helpers { sample_diary }

fn edited(from: Str, to: Str) -> Text {
  expect sample_diary(2).count(from) == 1
  sample_diary(2).replace(from, to)
}

// Returns none if the text is a diary.
fn refused_at(text: Str) -> Int? {
  _ = parse(text) catch e { return e.line_number }
  none
}

const second_line = "and the dog is asleep, and so, too, is his flea.\n"

test "a recap has each night's message, and then the next night" {
  expect parse(sample_diary(0)).recap() == ["Next: Week 1, Night 1"]
  expect parse(sample_diary(1)).recap()
    == ["Week 1, Night 1: WE HAVE YOUR OTHER SOCK.", "Next: Week 1, Night 2"]
}

test "only this week's lines are remembered" {
  expect parse(sample_diary(1)).sung_this_week
    == sample_diary(1).lines()[3..13].map(line => "{line}")
  expect parse(sample_diary(2)).sung_this_week.size == 2 * (5 + 8)
  expect parse(sample_diary(7)).sung_this_week == []
  expect parse(sample_diary(8)).sung_this_week.size == 2 * 5
}

test "the title can have any number" (number: Int) {
  expect parse(edited("No. 7", "No. {number}")).number == number
}

test "a diary starts with its title, alone" {
  expect refused_at(each("", "\n", "milk\nfloor wax\n", "\n{sample_diary(1)}")) == 1
  number = each("", "sock", "07", "+7", "7 ", "7, Week 1, Night 1", "9223372036854775808")
  expect refused_at(edited("No. 7", "No. {number}")) == 1
  expect refused_at(edited("No. 7\n", "No. 7")) == 2
}

test "a heading out of order is refused" {
  heading = each("Week 1, Night 1", "Week 1, Night 3", "Week 2, Night 2", " Week 1, Night 2")
  expect refused_at(edited("Week 1, Night 2", heading)) == 16
  expect refused_at(sample_diary(8).replace("Week 2, Night 1", "Week 1, Night 8")) is not none
}

test "a night needs two sung lines for each word" {
  expect refused_at(edited(second_line, second_line.repeat(each(0, 2, 3)))) == 3
  expect refused_at(sample_diary(0) + "\nWeek 1, Night 1\nWE HAVE YOUR OTHER SOCK.\n") == 3
}

test "a message has to fit its night and its week" {
  message = each(
    "YOUR OTHER SHOE IS NOT IN THE BIN.",
    "THE RENT IS YOUR OTHER SOCK AND A BUN.",
    "YOUR OTHER SOCK IS BACK IN THE DRAWER.",
    "YOUR OTHER SOCK IS NOT IN THE BIN?",
    "YOUR OTHER SOCK IS NOT IN THE ATTIC.",
  )
  expect refused_at(edited("YOUR OTHER SOCK IS NOT IN THE BIN.", message)) == 33
}

test "an empty line only comes before a heading" {
  expect refused_at(sample_diary(1) + "\n") == 15
  expect refused_at(edited(second_line, "\n")) == 4
}

test "a sung line is taken as it stands" {
  line = each("la la", "  indented", " ", "Week 1, Night 2", "WE HID YOUR RED HAT.", "ça va ♪")
  diary = parse(edited(second_line, "{line}\n"))
  expect diary.moves.size == 2 and diary.sung_this_week[1] == line
}

test "an editor may change the line ends, or drop the last one" {
  text = sample_diary(2)
  diary = parse(each(text.replace("\n", "\r\n"), "{text.trim()}", "\u{feff}{text}"))
  expect diary.recap() == parse(text).recap()
  expect diary.sung_this_week == parse(text).sung_this_week
}

test "a diary that's cut short is refused, unless it's cut between nights" {
  text = sample_diary(2)
  whole_nights = [0, 1, 2].map(count => sample_diary(count))
  for size in 0..=text.size {
    part = text[..size]
    is_whole = whole_nights.has("{part}") or whole_nights.has("{part}\n")
    expect (refused_at(part) is none) == is_whole
  }
}
