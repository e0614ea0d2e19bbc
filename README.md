# Lullaby with Floorboards

This terminal program makes up comic lullabies. You're a parent, carrying a sleeping toddler down a
hall. Each time you press Enter you take a step, a floorboard groans out one word, and you rhyme it
into the lullaby before the child notices. Your excuses wear thinner as you go. At the crib the child,
eyes shut, repeats the floor's words in order, and you learn what the house wants. It is never
anything important.

## Running it

Build the program in this folder, and play lullaby number 7:

    stet build
    tmp/main --seed 7

This is what it shows once you've pressed Enter for the first step:

    LULLABY WITH FLOORBOARDS, No. 7

    It took four stories, two cups of water and a lap of the kitchen, but the child is asleep.
    It is 6 steps to the crib, and the floor has something to say.

    |@|_|_|_|_|_|_| crib    [Enter: take a step]

    You glide past the linen closet.
    A loose nail squeaks: WE
    You whisper, soft as flannel:

        Lie still, little angel, the geese just said WE,
        and the dog is asleep, and so, too, is his flea.

    |_|@|_|_|_|_|_| crib    [Enter: take a step]

Six more presses get the child to bed, and the message is WE STILL HAVE YOUR OTHER REMOTE.

Without `--seed` you get a random lullaby, whose number is in its title. Any line that you type counts
as a step. If the input ends (Ctrl-D), you walk the rest of the way by yourself, so
`tmp/main --seed 7 < /dev/null` prints the whole night at once.

## Singing the child's name

With `--name`, the parent sings to your own child. Each command prints the line beside it:

    tmp/main --seed 7 --name Ro-sie  # Lie still, little Rosie, the geese just said WE,
    tmp/main --seed 7 --name Jack    # Jack sighs, and sleeps soundly on.

A name without a hyphen is sung as one syllable. A name with one is sung as two, the first the
stronger, and is printed without it. A name has 2 to 12 letters from A to Z, the first a capital and
the rest small, and at most one hyphen, between two letters. Anything else is a wrong option. For a
longer name, or one that's stressed another way, use a short form: Liz or Liz-zie for Elizabeth.

The name is sung wherever the parent calls the child by a pet name with as many syllables, unless
that pet name is the line's rhyme. It's also in the line at the crib, so every night has it. With
`--diary`, the lines are written as they were sung, and the next night may have another name, or none.

## Keeping up a feud

With a diary, each run plays the next night of a feud. The house spends a week on one of your
belongings: a theft, a taunt, a ransom, a borrowing, the rent and a defection. On night 7 it gives
the thing back, ungraciously, and the next week it takes another.

    tmp/main --diary hall.txt --seed 7  # begin a diary, play its first night, and write it down
    tmp/main --diary hall.txt           # play the next night, and write it down
    tmp/main --diary hall.txt --recap   # list what the floor has said so far

No line is sung twice in a week, even with another pet name, child's name or scapegoat. The scapegoat
is what the parent blames for the night's noises, such as the pipes or the geese.

A missing file begins a diary, numbered by `--seed` or at random. It's plain text, to keep and read
aloud:

    LULLABY WITH FLOORBOARDS, No. 7

    Week 1, Night 1
    Lie still, little angel, the geese just said WE,
    and the dog is asleep, and so, too, is his flea.
    ...
    WE STILL HAVE YOUR SPARE LID.

You may reword its sung lines, so long as there are two for each word. A file that can't be read, or
isn't a diary, is refused before the walk, with exit 1. If the diary can't be written, or has changed
since the walk began, the program says why. If it says `couldn't write tonight down`, tonight isn't
in the diary, which is left alone. If it says that tonight may be in the diary, as it can when a disk
fails at the very end, `--recap` will show.

A diary has at most 200,000,000 bytes, which is centuries of nights. A longer file is refused, even
with `--recap`, and a night that would take a diary over the limit can't be written. If a diary has two
hard links, only the name that was played gets the night. A symbolic link is followed.

## How sure it is

The *songbook* is the folder songbook/, which holds the verse, the narration and the floor's messages.
The hall has three *stages*, cozy, strained and threadbare, and each has its own lines in the songbook.
`stet prove` checks the proofs, and `stet test --scripts` runs the tests.

**These things are proved,** taking the songbook as it's read, and so long as composing a night
doesn't crash:
- There's one step for each word of the message, in order, with that creak and its couplet. At the
  crib, the child says those words and no others.
- The stages never go backward, and each step's couplet comes from its own stage. The parent never
  picks the very same line twice in a night.
- Without a diary, any 2,000 seeds in a row get different messages.
- A walk that finishes has printed all the night's pages, in order, and nothing else.
- The check on a name passes just those that fit the limits above. In the verse, a name only ever
  replaces a pet name with the same stresses, and never the rhyme.
- Given a feud's earlier nights, the house chooses a message that's listed for the next night and for
  that week's belonging. It goes back to a belonging only if every other has had a night since.
- A night is saved only after its walk has finished and its output has gone out. What's saved begins
  with every byte that was read, ends with the couplets on tonight's pages and tonight's message, and
  has at most 200,000,000 bytes. `--recap` writes no file.

**Rhyme and meter are checked on every run,** before anything is printed or a name is put in. Each
couplet's first line has to end on the creak, its second has to rhyme with that, and both have to scan.

**These things are only tested:**
- The child is safe. No line or couplet has both a word for the child and a word for harm, and each
  line that has either has been read. src/safety.tests says how each is judged, and names the
  exceptions. The tests go by lists of words, so a threat that uses none of them would get through,
  and they don't judge the name that you give.
- Every message is a grammatical sentence, and no sound is rhymed with itself.
- The songbook is read rightly, and no night crashes or runs out of lines.
- The options and the diary lead to the right night, title and exit code. Each Enter takes one step,
  and the walk finishes if the input ends or fails.
- A name is sung just where the child is addressed, and changes nothing else.
- No line is sung twice in a week of a diary that only the program wrote.
- What's written reads back, and a file that's too long or isn't a diary is refused.
- A kill, a power cut, a failing disk or a second walk leaves the diary with the whole night or none
  of it, and what the program says about the save is true. Another program's change can still be
  lost, if it comes in the instant before the save.

Stresses and rhymes come from lists that were written by ear, and are tested only against spelling
and each other. So the check catches a line that limps, but not every awkward one.

## Adding to it

Each file of the songbook begins by saying how it's laid out. A new word in a verse goes in
stresses.txt too, and in rhymes.txt if it ends a line. The tests name any line that doesn't scan,
and any creak that's short of rhymes for a week. They also name any new line that has a pet name, or
speaks of the child or of harm. Read it aloud, and if it's harmless, add it to
test/harmless_lines.txt, without commas if it's verse. If it could be sung in a couplet that speaks
of both, reword it. A new word for the floor goes in the list in src/safety.tests. A word whose
spelling hides its syllables or its rhyme also goes in one of the lists in src/verse.tests.

A new pet name goes in fillers.txt, and in src/safety.tests. The child's name replaces it where it's
set off by a comma, as in "hush, my darling, hush". The tests name any line that uses one in another
way. If it should stay as it is, add it to the list in src/helpers.tests.

A diary is checked against the songbook, so removing or rewording a belonging, or a message that a
feud can use, makes the diaries that have it unreadable. Adding one is safe.
