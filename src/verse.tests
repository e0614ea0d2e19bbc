import ./helpers { floor_words }

test "the spec's couplet scans and rhymes" {
  expect scans("That's only the pipes, dear, they often say YOUR,")
  expect scans("and that's only a coat coming in through the door.")
  expect rhymes("YOUR", "door")
}

test "a line may end on any kind of word" {
  expect scans(
    each(
      "That's only the pipes, dear, they often say THE,",
      "That's only the pipes, dear, they often say OTHER,",
      "That's only the pipes, dear, they still say REMOTE,",
    )
  )
}

test "a line that limps doesn't scan" {
  expect not scans(
    each(
      "",
      "That's only the pipes, dear, they say YOUR,",             // Three beats.
      "That's only the pipes, they often say YOUR,",             // A syllable is missing.
      "That's only the pipes, dear, they often say REMOTE,",     // A syllable too many.
      "That's only the pipes, dear, they say often YOUR,",       // "Often" loses its stress.
      "That's only the pipes, dear, say the other YOUR,",        // "The" is on a beat.
      "That's only the pipes, dear, they often say YOUR SOCK,",  // The last word is off the beat.
      "That's only the zebs, dear, they often say YOUR,",        // An unknown word.
    )
  )
}

test "spelling doesn't decide a rhyme" {
  expect rhymes("SHOE", "zoo") and rhymes("OF", "glove") and rhymes("SAID", "bread")
  expect not rhymes("HAVE", "love") and not rhymes("SHOE", "owe") and not rhymes("orange", "door")
}

test "the same sound twice isn't a rhyme" {
  expect not rhymes("SOCK", "sock") and not rhymes("NOT", "knot") and not rhymes("TONIGHT", "night")
}

test "every word that the floor can say has a stress and a rhyme" {
  for word in floor_words() {
    expect stress_marks(word) is not none and sounds.has(word.lower_ascii())
  }
}
