# Reviews

## 2027-01-06, after `--name`
Two bugs, both in the verse. I found none in the options, the walk or the diary.

### Bugs, worst first
1. **A line can be heard as hanging the child, by name.**
   - Input: `tmp/main --seed 31 --name Ro-sie < /dev/null`
   - Right answer: nothing that's sung "can be heard as a threat to the child" (NOTES.md, rule 7).
   - It sang: "and I'm hanging, my Rosie, by one cozy thread." These are read aloud, and the meter
     leaves no pause at the commas, so that's "I'm hanging my Rosie by one cozy thread". Without a
     name it's "my poppet". 49 of seeds 0 to 2,227 have the line.
   - This one goes by ear. The last ticket's closing note noticed it, and left it because that ticket
     froze the nights without a name. NOTES.md has no exception for it.
2. **A couplet rhymes a sound with itself.**
   - Input: `tmp/main --seed 58 < /dev/null`
   - Right answer: a couplet rhymes "never by singing the same sound twice" (NOTES.md, rule 1).
     REMOTE and "moat" are the same from the last stress on, as TONIGHT and "night" are, which the
     program refuses.
   - It sang: "The moths want the channel changed. Hence, pet, REMOTE, / and that puddle is only the
     start of a moat." 9 of seeds 0 to 2,227 have that pair, and feuds get it too.

### For the owner to decide
README.md or NOTES.md names the first three as gaps. I saw each one happen.
- **The child's name may also be someone in the house.** `--seed 22 --name Gus` sings "and the thing
  in the crawl space is friendly. It's Gus." Sid is under the stairs, Phil is in the vent, and Liz,
  whom README.md suggests, is "the laugh in the laundry" (`--seed 9`).
- **Any word is sung as a name.** `--seed 7 --name Din-ner` sings "Lie still, little Dinner". The
  parent has to type it, so I'd leave it.
- **Another program's write can be lost during the save.** I appended a line to the diary within 3 ms
  of ending the input, 1,500 times. It was lost 42 times. A person with an editor is unlikely to
  meet this.
- **A diary with two hard links splits in two.** Only the name that was played gets the night, with
  no warning. Symbolic links are fine.

### What I tried
- Seeds 0 to 8,911, -1 and both 64-bit ends, each with no name, Jack and Ro-sie. I read each kind of
  line that a name changed, and all the verse, narration and families of rhymes.
- 528 feuds of 15 nights or more, four of them for 340, each beside a twin with changing names such
  as My, Lit-tle, Owls and Gus. The twins matched but for the names, every named night was written as
  sung, and no line came twice in a week.
- Names at each limit, and ones that are empty, accented or not UTF-8.
- A diary cut at every byte, doubled, with CR LF or a byte-order mark, with sung lines that look like
  headings or run to megabytes, behind links, replaced in the hall, and piped into itself.
- 40 walks at once, on an old diary and on a missing one. Each that exited with 0 had its night.
- A terminal with Ctrl-C and Ctrl-D, closed input, full output and a 1 GB line of input. A century's
  diary (34 MB) played in 0.14 s.
- Not tried: a diary that its user may not read or write, since I could only run as root.

### What's called proved
In a scratch copy I made four slips at once, and every claim was still proved: each night of a feud
is a theft, replies ignore the week's earlier lines, narration may repeat, and a failed save exits
with 0. The program has none of these. README.md now says where those proofs stop.
