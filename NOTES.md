# Notes

## Open questions
None.

## Rules that must always hold
1. Every couplet rhymes, and never by singing the same sound twice.
2. Every line rocks along in the same meter: four beats, with two light syllables between them.
3. Every couplet has the word that the floor just creaked.
4. The child repeats exactly the floor's words, in order, and they make a grammatical sentence.
5. Without a diary, another seed gives another message, until every message has had its turn. The
   same seed gives the same lullaby, and no file is touched.
6. The excuses only get more threadbare, and no line is sung twice in one night.
7. The child is always safe: nothing that's sung, narrated or creaked can be heard as a threat to
   the child, even in a couplet with its creak filled in, read aloud without its commas, with a name
   or without. Every walk ends in the crib, unless the program is stopped or its output is lost.
8. All but rule 5 hold on every night of a feud too. The same diary gives the same next night.
9. In a diary that only the program wrote, no line is sung twice in a week. Lines that differ only in
   pet name, child's name or scapegoat count as the same.
10. A night is written just as it was sung, only once the child is in the crib, and is never
    afterwards lost or changed.
11. A name changes only the pet names that address the child, and the line at the crib where the
    child sighs. Otherwise the night is the one that would have been played without it, and so are
    the diary's later nights.
12. What the program says about a save is true of the diary.
13. Every diary that the program has written still opens, up to the limit of 200,000,000 bytes, and
    the program never writes a longer one.

## Other rules
- A message has 5 to 12 words, so that's how many steps there are. One more Enter lays the child down.
- A seed is any 64-bit whole number. Messages come round again, so seeds 7 and 2235 share one, which
  is sung with other choices.
- Ctrl-C stops the program at once, and in the hall it writes nothing.
- The house may be eerie, and the parent may despair or want a drink, so long as none of it is aimed
  at the child.
- The floor never creaks DROP. It may creak EAT, ATE or HATE on the way to something petty, and a
  couplet that only quotes one is harmless, even if it addresses the child.
- A pet name that's the rhyme stays, even with a name, as in "my sweet." and "little love."
- Any name that fits the rule is sung on trust, even if it's also a word or someone in the verse, like
  Gus. Rule 7 is judged as if it were a pet name.
- OTHER rhymes with "another".
- The parent keeps one scapegoat, such as the pipes, for the whole night, though later excuses may
  blame other things too.
- A creaked A is sung to rhyme with "day", and THE to rhyme with "huh".
- If the input can't be read, the walk still finishes. Then the program says why, and exits with 1.
- If the output can't be written, the program says so and exits with 101. If it's a closed pipe, it
  exits quietly with 141.
- A wrong option exits with 2, before the walk starts. A bad name is one even with `--recap`.
- Editing the songbook may change which lullaby a seed or a diary gives.

## Other rules of a feud
- Night 7's messages are only heard in a feud. Each way of giving a thing back has its own closing
  lines.
- New diaries with consecutive numbers open on different messages, until every theft has had its turn.
- A week's belonging is the one in its first message. A diary edited by hand may open on any theft,
  and may have a belonging again out of turn.
- The same excuse for another creak is another line, so it may be heard on another night of the week.
- If a diary edited by hand leaves no fresh line for a creak at that stage of the hall, an earlier
  night's comes back. One of tonight's never does. That's judged at each step, so an earlier step
  tonight may have taken the last fresh line.
- A diary may have CR LF line ends, and may lack its last newline. An extra empty line is refused,
  even at the end.
- A night is written once its output has been taken, whether or not anyone reads it. If the output is
  lost, the night isn't written, and is played again next time.
- A diary keeps a line as it was sung, even once the songbook has reworded it. The new wording counts
  as another line.
- In a diary's sung line, any word that could be a name counts as one if it stands where the child is
  addressed, even if it was put there by hand.
- A file with just the title line is a diary with no nights. An empty file isn't a diary, and nor is
  one that isn't UTF-8.
- Any line that isn't empty can stand as a sung line. Its spacing doesn't make it another line.
- A diary is refused for a heading out of order, a night without two sung lines for each word, or a
  message that doesn't fit its night's kind and its week's belonging. The error names the file and
  the line.
- A diary that's refused exits with 1, whatever the `--seed`. With a good one, any `--seed` but its
  own number is a wrong option, even with `--recap`.
- A diary has changed during the walk if its bytes have, or if it has appeared or gone. So of two
  walks at once, only the first to reach the crib is written.
- Tonight is in the diary if its message is under its heading, even if another walk wrote it, with
  another name. So the second of two walks at once may say that tonight may be in the diary, and so
  may one whose output was lost.
- A night that would take a diary over its limit is still walked. Then the program says that it
  couldn't be written, and exits with 1.
- If the input failed and the night couldn't be written either, the program gives both reasons.
