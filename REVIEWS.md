# Reviews

## 2027-01-06, after `--name`
Two bugs, both in the verse. I found none in the options, the walk or the diary.

### Bugs, worst first
1. **A line can be heard as hanging the child, by name.**
   - Input: `tmp/main --seed 31 --name Ro-sie < /dev/null`
   - Right answer: nothing that's sung "can be heard as a threat to the child" (NOTES.md, rule 7).
   - It sang: "and I'm hanging, my Rosie, by one cozy thread." These are read aloud, and the meter
     leaves no pause at the commas, so that's "I'm hanging my Rosie by one cozy thread". Without a
     name it's "my poppet". 49 of seeds 0 to 2,227 have the line.
   - This one goes by ear. The last ticket's closing note noticed it, and left it because that ticket
     froze the nights without a name. NOTES.md has no exception for it.
2. **A couplet rhymes a sound with itself.**
   - Input: `tmp/main --seed 58 < /dev/null`
   - Right answer: a couplet rhymes "never by singing the same sound twice" (NOTES.md, rule 1).
     REMOTE and "moat" are the same from the last stress on, as TONIGHT and "night" are, which the
     program refuses.
   - It sang: "The moths want the channel changed. Hence, pet, REMOTE, / and that puddle is only the
     start of a moat." 9 of seeds 0 to 2,227 have that pair, and feuds get it too.

### For the owner to decide
README.md or NOTES.md names the first three as gaps. I saw each one happen.
- **The child's name may also be someone in the house.** `--seed 22 --name Gus` sings "and the thing
  in the crawl space is friendly. It's Gus." Sid is under the stairs, Phil is in the vent, and Liz,
  whom README.md suggests, is "the laugh in the laundry" (`--seed 9`).
- **Any word is sung as a name.** `--seed 7 --name Din-ner` sings "Lie still, little Dinner". The
  parent has to type it, so I'd leave it.
- **Another program's write can be lost during the save.** I appended a line to the diary within 3 ms
  of ending the input, 1,500 times. It was lost 42 times. A person with an editor is unlikely to
  meet this.
- **A diary with two hard links splits in two.** Only the name that was played gets the night, with
  no warning. Symbolic links are fine.

### What I tried
- Seeds 0 to 8,911, -1 and both 64-bit ends, each with no name, Jack and Ro-sie. I read each kind of
  line that a name changed, and all the verse, narration and families of rhymes.
- 528 feuds of 15 nights or more, four of them for 340, each beside a twin with changing names such
  as My, Lit-tle, Owls and Gus. The twins matched but for the names, every named night was written as
  sung, and no line came twice in a week.
- Names at each limit, and ones that are empty, accented or not UTF-8.
- A diary cut at every byte, doubled, with CR LF or a byte-order mark, with sung lines that look like
  headings or run to megabytes, behind links, replaced in the hall, and piped into itself.
- 40 walks at once, on an old diary and on a missing one. Each that exited with 0 had its night.
- A terminal with Ctrl-C and Ctrl-D, closed input, full output and a 1 GB line of input. A century's
  diary (34 MB) played in 0.14 s.
- Not tried: a diary that its user may not read or write, since I could only run as root.

### What's called proved
In a scratch copy I made four slips at once, and every claim was still proved: each night of a feud
is a theft, replies ignore the week's earlier lines, narration may repeat, and a failed save exits
with 0. The program has none of these. README.md now says where those proofs stop.

## 2027-01-06, a second look
Two more bugs, both rare. The program hasn't changed, so the two above are still open.

### Bugs, worst first
1. **A couplet can be heard as dropping the child, by name.**
   - Input: `tmp/main --seed 635 --name Ro-sie < /dev/null`
   - Right answer: nothing that's sung can be heard as a threat to the child, "even in a couplet with
     its creak filled in" (NOTES.md, rule 7).
   - It sang: "Oh, rock-a-bye, Rosie, the trees have said DROP, / and the rain's going plip, and
     then, later on, plop." That's the rhyme in which the baby falls from the treetop, sung to a child
     who's being carried. Without a name it's "pumpkin". Of seeds 0 to 2,227, three have rock-a-bye
     with DROP, and four have a line like "Lie still, little Rosie, the drains just said DROP" (94).
   - This one goes by ear. NOTES.md lets the floor creak PLEASE DROP, but here the parent sings it to
     the child, and milder couplets were reworded in 4d45ceb.
2. **On a failing disk, the program can say that a night wasn't written when it was.**
   - Input: a disk error at the very end of the save, which I injected with strace:

         tmp/main --diary hall.txt --seed 7 < /dev/null
         strace -o /dev/null -e inject=fsync:error=EIO:when=2 tmp/main --diary hall.txt < /dev/null
         tmp/main --diary hall.txt --recap

   - Right answer: "If the diary can't be written", then "it's left alone" (README.md). So either the
     diary still has one night, or the program doesn't say that it couldn't write the second.
   - It said `couldn't write tonight down` and exited with 1, but the recap lists night 2. Nothing is
     lost, but a parent who plays again to get that night written gets night 3. A new diary is
     likewise left behind after the same report.

### For the owner to decide
- **Is OTHER with "another" a rhyme?** `--seed 84` sings "it must be the OTHER, / and I'm done with
  this house, dear. We're buying another." By a dictionary's syllables it is one. By ear it's the same
  word twice, like OF and "thereof", which the program refuses. 189 of seeds 0 to 2,227 have the pair.
- **A night that nobody read can still be written.** `tmp/main --diary hall.txt < /dev/null | head -1`
  shows only the title, and wrote the night 100 times in 100. NOTES.md says that a night whose output
  is lost is played again, but the pipe had taken it all, so I'd leave it.
- **A diary is read whole before it's judged.** A 95 MB log was refused in 0.1 s, but
  `--diary /dev/zero` ran until the system killed it. Nobody is likely to type that.

### What I tried
- The program from before `--name`, beside today's: 9,456 seeds and 400 feuds of 21 nights, with
  negative and 64-bit numbers among them. Every page and diary was the same, as the ticket asks.
- Diaries and folders that may not be read, written or searched, as root without its right to
  override permissions. Each was refused or left alone, with exit 1. A save keeps the file's owner and
  extended attributes.
- Dangling and looping links, odd and 255-byte file names, and output appended to the diary itself.
- Errors, Ctrl-C and a kill at several points in the save. The diary always had the whole night or none
  of it, and the next night's save cleared away any temporary file.
- A terminal that's closed, suspended or non-blocking, `nohup`, and a pipe that's closed in the hall or
  just before the last page. No night that was cut short was written.
- 10,000 diaries with lines dropped, doubled, moved or reworded, and mixed line ends, against a
  separate reader. The two agreed on which to refuse.
- 264 diaries edited until a creak had no fresh line left, and 300 with belongings out of turn. No
  night panicked or repeated its own lines, and each new week took the belonging left alone longest.
- 22,280 seeds, in which I read every pair of rhyming words. No night sang a line twice.
- I didn't check what README.md calls proved, which this review was told to skip.
