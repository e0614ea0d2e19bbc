# Lullaby with Floorboards

It is a long way to the crib, and the floor has something to say. Each time you press Enter you take
a step, a board groans out one word, and you work it into the lullaby before the toddler notices.

    You glide past the linen closet.
    A loose nail squeaks: WE
    You whisper, soft as flannel:

        Lie still, little angel, the geese just said WE,
        and the dog is asleep, and so, too, is his flea.

    |_|@|_|_|_|_|_| crib    [Enter: take a step]

The excuses wear thinner as you go. At the crib the child, eyes shut, repeats the floor's words in
order, and you learn what the house wants. It is never anything important.

## Running it

    stet build
    tmp/main                       # a new lullaby, whose number is in its title
    tmp/main --seed 7              # the one above
    tmp/main --seed 7 < /dev/null  # the same, all at once

Any line counts as a step. If the input ends (Ctrl-D), you walk the rest of the way by yourself.

## Singing the child's name

    tmp/main --name Jack    # That's only the pipes, Jack, they often say YOUR,
    tmp/main --name Ro-sie  # Lie still, little Rosie, the geese just said WE,

A name without a hyphen is sung as one syllable. A name with one is sung as two, the first the
stronger, and is printed without it. A name has 2 to 12 letters from A to Z, the first a capital and
the rest small, and at most one hyphen, between two letters. Anything else is a wrong option. For a
longer name, or one that's stressed another way, use a short form: Liz or Liz-zie for Elizabeth.

The name is sung wherever the parent calls the child by a pet name with as many syllables, unless
that pet name is the line's rhyme. It's also in the line at the crib, so every night has it. With
`--diary`, the lines are written as they were sung, and the next night may have another name, or none.

## Keeping up a feud

    tmp/main --diary hall.txt          # play the next night, and write it down
    tmp/main --diary hall.txt --recap  # what the floor has said so far

With a diary, the house spends a week on one of your belongings: a theft, a taunt, a ransom, a
borrowing, the rent and a defection. On night 7 it gives the thing back, ungraciously, and the next
week it takes another. No line is sung twice in a week, even with another pet name, child's name or
scapegoat.

A missing file begins a diary, numbered by `--seed` or at random. It's plain text, to keep and read
aloud:

    LULLABY WITH FLOORBOARDS, No. 7

    Week 1, Night 1
    Lie still, little angel, the geese just said WE,
    and the dog is asleep, and so, too, is his flea.
    ...
    WE STILL HAVE YOUR SPARE LID.

You may reword its sung lines, so long as there are two for each word. A file that can't be read, or
isn't a diary, is refused before the walk, with exit 1. A night is written once the child is in the
crib, so Ctrl-C in the hall writes nothing. If the diary can't be written, or has changed since the
walk began, the program says why and exits with 1. If it says `couldn't write tonight down`, tonight
isn't in the diary, which is left alone. But a disk can fail after the night is in. If the night is
there, or the program can't tell, it says that tonight may be in the diary, and `--recap` will show.

A diary has at most 200,000,000 bytes, which is centuries of nights. A longer file is refused, even
with `--recap`, and a night that would take a diary over the limit can't be written. If a diary has two
hard links, only the name that was played gets the night. A symbolic link is followed.

## How sure it is

**Proved of every night, with a diary or without, so long as composing it doesn't panic:**
- There's one step for each word of the message, in order. Its page shows the floor creaking that
  word, and the parent's couplet for it. At the crib, the child says those words and no others.
- A page has only its fixed wording, the floor's words, the child's name, and lines from the right
  headings of the songbook. The night's last line is one for what the house wanted. A feud's title,
  and last night's message below it, are only tested.
- The drawn hall shows the steps taken so far, and only its last prompt is to lay the child down.
- The hall goes from cozy to strained to threadbare, and never back. The first step is cozy, and in a
  hall of three steps or more the last is threadbare. Each step's narration and couplet come from its
  own stage.
- The parent never picks the very same line twice in a night. That a name never makes two lines the
  same is only tested. This isn't proved of the narration.
- Without a diary, two seeds get different words from the floor, unless they're at least as far apart
  as there are messages. There are at least 2,000 messages.
- The walk itself never panics. If it finishes, it has printed all the night's pages, in order, and
  nothing else.
- The meter check passes a line just when its stresses can make four beats, with two light syllables
  between them.

**Proved of a name:**
- The check on a name passes just those that fit the limits above.
- Without a name, each line is sung as it was chosen. With one, no word is added or lost, and the last
  word stays. Any word that changes is a listed pet name with the name's stresses, and the name takes
  its place. Finding the pet names that address the child is only tested.
- The line at the crib has the name, without its hyphen, in place of "The child".

**Proved of how a feud's words are chosen:**
- The house chooses a message that's listed for the next night of the week, and after night 1, for
  that week's belonging. That the lists are right is only tested.
- A new week goes back to a belonging only if every other has had a night since.
- The parent picks a line from earlier in the week only as a last resort: every line for that creak
  and stage has been heard this week, or tonight has used it or its excuse. Telling which lines count
  as the same is only tested.

These three are about the choosing alone. It's only tested that the choices are made from your diary's
earlier nights, and that the chosen message is the one that's played.

**Proved of saving a diary:**
- What's saved begins with every byte that was read from the file. It ends with the next heading,
  the couplets that are on tonight's pages, in order, and tonight's message.
- It's saved only after the walk has finished and its output has gone out. `--recap` writes no file.
- The program never asks to read more than 200,000,000 bytes of a diary, and saves nothing longer.
  That a longer file is refused, and that one at the limit works, is only tested.
- The code that plays a night reports success only if it was saved. That the program's exit code
  passes this on is only tested.

The proofs take the songbook as it's read. Reading its files, filling in its patterns, splitting a
line into words and looking up their stresses and rhymes are only tested.

**Checked on every run, before anything is printed:** each couplet's first line ends on the creak, its
second line rhymes with that, and both fit the meter. This is before any name is put in.

**Only tested:**
- The child is safe. No line of narration, and no couplet with its creak filled in, has both a word
  for the child and a word for harm. Each line of the songbook's verse or narration that has either
  is listed as read in test/harmless_lines.txt. A line of verse is judged without its commas, so any
  pet name in it counts as the child. In a whole couplet, one that only addresses the child doesn't.
  An excuse that suits any creak only quotes it. Each of the floor's words is listed as read, and none
  is a word for harm but EAT, ATE and HATE. The floor never names the child, and is after nobody.
- No sound is rhymed with itself: going by spelling, words that rhyme begin their last beat with
  different consonants.
- Each of the 2,228 messages, and each way of giving a belonging back, has 5 to 12 words, and is a
  sentence by a small grammar of English that's kept in the tests.
- No night panics: every line that the parent can sing scans, and no run of choices leaves the parent
  or the narrator without one.
- A whole night for each seed's message, and for a feud over every belonging, read as a player would,
  goes through all three stages and ends with the child asleep. No excuse is made twice in a night,
  even for different words.
- The program walks the night of the seed and name that it was given, or else draws a seed. Each
  Enter shows one page.
- Each reply and excuse gets the name just where a list that was made by hand says that it should,
  and still scans. Otherwise a night is the same as without the name, and so are a diary's later
  nights.
- The walk finishes if the input ends or fails, at any step.
- In a diary that only the program wrote, no line is sung twice in a week. The tests count the most
  lines that any week's messages and choices could use up, and find that there's always one more.
- What's written reads back, and what isn't a diary is refused. Consecutive diaries open on all
  264 thefts before any comes again.
- A kill, a power cut or a failing disk leaves the diary with the whole night or none of it. One that
  changed during the walk is left alone, and two walks at once lose no night that was written.
- Wherever the disk fails, or if the diary changes during the walk, the program says that tonight
  wasn't written only if it isn't there.

Another program's change can still be lost, if it comes in the instant between the last look at the
diary and the save.

The safety tests go by lists of words, so a threat that uses none of them would get through. They
let one line by, in which "it's only a drill". They don't judge the name that you give.

Stresses and rhymes come from lists that were written by ear, and are tested only against spelling
and each other. They let most words of one syllable go on or off the beat, so the check catches a
line that limps, but not every awkward one.

## Adding to it

All the words are in songbook/, and each file there begins by saying how it's laid out. A new word
in a verse goes in stresses.txt too, and in rhymes.txt if it ends a line. The tests name any line
that doesn't scan, and any creak that's short of rhymes for a week. They also name any new line that
has a pet name, or speaks of the child or of harm. Read it aloud, and if it's harmless, add it to
test/harmless_lines.txt, without commas if it's verse. If it could be sung in a couplet that speaks of
both, reword it. A new word for the floor goes in the list in src/safety.tests. A word whose spelling
hides its syllables or its rhyme also goes in one of the lists in src/verse.tests.

A new pet name goes in fillers.txt. The child's name replaces it where it's set off by a comma, as in
"hush, my darling, hush". The tests name any line that uses one in another way. If it should stay as
it is, add it to the list in src/helpers.tests.

A diary is checked against the songbook, so removing or rewording a belonging, or a message that a
feud can use, makes the diaries that have it unreadable. Adding one is safe.
