// The title that heads a night and a diary. Its number is the seed, or the diary's own.

const before_the_number = "LULLABY WITH FLOORBOARDS, No. "

pub fn of(number: Int) -> Text { "{before_the_number}{number}" }

// Returns none unless the line is just a title, with its number written as `of` writes it.
pub fn number_in(line: Str) -> Int? {
  number = try (try line.strip_prefix(before_the_number)).to_int()
  if line == of(number) { number } else { none }
}
