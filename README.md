# Lullaby with Floorboards

It is a long way to the crib, and the floor has something to say. Each time you press Enter you take
a step, a board groans out one word, and you work it into the lullaby before the toddler notices.

    You glide past the linen closet.
    A loose nail squeaks: WE
    You whisper, soft as flannel:

        Lie still, little angel, the geese just said WE,
        and the dog is asleep, and so, too, is his flea.

    |_|@|_|_|_|_|_| crib    [Enter: take a step]

The excuses wear thinner as you go. At the crib the child, eyes shut, repeats the floor's words in
order, and you learn what the house wants. It is never anything important.

## Running it

    stet build
    tmp/main                       # a new lullaby, whose number is in its title
    tmp/main --seed 7              # the one above
    tmp/main --seed 7 < /dev/null  # the same, all at once

Any line counts as a step. If the input ends (Ctrl-D), you walk the rest of the way by yourself.

## How sure it is

**Proved, for every seed whose night is composed without a panic:**
- There's one step for each word of the message, in order, and its page has a couplet for that word.
  The last page has the whole message.
- Given those pages, the walk prints them all in order, however the input ends.
- The hall's stages run from cozy at the first step to threadbare at the last, and never go back.
- Seeds that are closer together than the number of messages pick different places in their list.

**Checked on every run, before anything is printed:** each couplet's first line ends on the creak, its
second line rhymes with that, and both have four beats with two light syllables between them.

**Only tested:**
- Each of the 2,228 messages is different, never names the child, and is a sentence by a small
  grammar of English that's kept in the tests.
- Every line that the parent can sing scans, and no run of choices leaves the parent without one.
- A whole night for each message: the creaks shown are what the child says, no line is sung twice,
  and the child ends up asleep. Other tests check that each line comes from its own stage, and that
  each Enter shows one page.

Stresses and rhymes come from lists that were written by ear. They let most words of one syllable go
on or off the beat, so the check catches a line that limps, but not every awkward one.

## Adding to it

All the words are in songbook/, and each file there begins by saying how it's laid out. A new word in
a verse goes in stresses.txt too, and in rhymes.txt if it ends a line. The tests name any line that
doesn't scan, and any creak that's short of rhymes. They also name any new line that speaks of the
child or of harm. If it's harmless, add it to test/harmless_lines.txt.
