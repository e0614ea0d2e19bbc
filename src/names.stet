// The child's own name, and where the parent sings it.

// A name as it's typed. A hyphen, as in Ro-sie, says that it has two syllables.
pub type Name = Text
  where is_name(it), "must be 2 to 12 letters from A to Z, like Jack, or Ro-sie for two syllables"

pub fn is_name(text: Str) -> Bool {
  (first, second) = text.cut('-')
  if first.is_empty() or second == "" { return false }
  rest = second else ""
  2 <= first.size + rest.size <= 12
    and first[0] is 'A'..='Z'
    and first.bytes[1..].all(is_small_letter)
    and rest.bytes.all(is_small_letter)
}

fn is_small_letter(byte: u8) -> Bool { byte is 'a'..='z' }

pub fn printed(name: Name) -> Text { name.replace("-", "") }
