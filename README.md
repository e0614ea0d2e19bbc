# Lullaby with Floorboards

It is a long way to the crib, and the floor has something to say. Each time you press Enter you take
a step, a board groans out one word, and you work it into the lullaby before the toddler notices.

    You glide past the linen closet.
    A loose nail squeaks: WE
    You whisper, soft as flannel:

        Lie still, little angel, the geese just said WE,
        and the dog is asleep, and so, too, is his flea.

    |_|@|_|_|_|_|_| crib    [Enter: take a step]

The excuses wear thinner as you go. At the crib the child, eyes shut, repeats the floor's words in
order, and you learn what the house wants. It is never anything important.

## Running it

    stet build
    tmp/main                       # a new lullaby, whose number is in its title
    tmp/main --seed 7              # the one above
    tmp/main --seed 7 < /dev/null  # the same, all at once

Any line counts as a step. If the input ends (Ctrl-D), you walk the rest of the way by yourself.

## How sure it is

**Proved, for every seed whose night is composed without a panic:**
- There's one step for each word of the message, in order. Its page shows the floor creaking that
  word, and the parent's couplet for it. At the crib, the child says those words and no others.
- A page has nothing on it but its fixed words, those, and lines from the right headings of the
  songbook. The night's last line is one for what the house wanted.
- The drawn hall shows the steps taken so far, and only its last prompt is to lay the child down.
- The hall's stages never go back. The first step is cozy, and in a hall of three steps or more the
  last is threadbare. Each step's narration, excuse and reply come from its own stage.
- No line is sung twice in a night.
- Two seeds get different words from the floor, unless they're at least as far apart as there are
  messages. There are at least 2,000 messages.
- Given those pages, the walk never panics, and if it finishes, it has printed them all in order and
  nothing else.
- The meter check passes a line just when its stresses can make four beats, with two light syllables
  between them.

The proofs take the songbook as it's read. Reading its files, filling in its patterns, splitting a
line into words and looking up their stresses and rhymes are only tested.

**Checked on every run, before anything is printed:** each couplet's first line ends on the creak, its
second line rhymes with that, and both fit the meter.

**Only tested:**
- The child is safe. No line of narration, and no couplet with its creak filled in, has both a word
  for the child and a word for harm. Each line of the songbook's verse or narration that has either
  is listed as read in test/harmless_lines.txt. An excuse that suits any creak only quotes it. The
  floor never names the child, and is after nobody.
- Each of the 2,228 messages has 5 to 12 words, and is a sentence by a small grammar of English
  that's kept in the tests.
- No night panics: every line that the parent can sing scans, and no run of choices leaves the parent
  or the narrator without one.
- A whole night for each message, read as a player would, goes through all three stages and ends
  with the child asleep. No excuse is made twice in a night, even for different words.
- The program walks the night of the seed that it was given, or else draws one. Each Enter shows one
  page.
- The walk finishes if the input ends or fails, at any step.

The safety tests go by lists of words, so a threat that uses none of them would get through.

Stresses and rhymes come from lists that were written by ear, and are tested only against spelling
and each other. They let most words of one syllable go on or off the beat, so the check catches a
line that limps, but not every awkward one.

## Adding to it

All the words are in songbook/, and each file there begins by saying how it's laid out. A new word in
a verse goes in stresses.txt too, and in rhymes.txt if it ends a line. The tests name any line that
doesn't scan, and any creak that's short of rhymes. They also name any new line that speaks of the
child or of harm. If it's harmless, add it to test/harmless_lines.txt. If it could be sung in a
couplet that speaks of both, reword it. A word whose spelling hides its syllables or its rhyme also
goes in one of the lists in src/verse.tests.
