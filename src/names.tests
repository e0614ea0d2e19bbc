test "a name has 2 to 12 letters, not counting its hyphen" {
  expect is_name(each("Bo", "Jack", "Ro-sie", "J-o", "Az", "Za", "Abcdefghijkl", "Abcdefghijk-l"))
  expect not is_name(each("", "J", "Abcdefghijklm", "Abcdef-ghijklm"))
}

test "a name is a capital and then small letters, from A to Z" {
  expect not is_name(each("jack", "JACK", "McKay", "Mary-Jo", "Zoë", "Émile", "Jo Jo", "Jack\n"))
}

test "a name has at most one hyphen, between two letters" {
  expect not is_name(each("E-li-za", "Ro--sie", "-Rosie", "Rosie-", "J-", "-"))
}

test "a name is printed without its hyphen" {
  expect printed("Ro-sie") == "Rosie" and printed("Jack") == "Jack"
}
