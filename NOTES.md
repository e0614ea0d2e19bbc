# Notes

## Open questions
None.

## Rules that must always hold
These hold on every night, with a diary or without.

1. Every couplet rhymes, and never by singing the same sound twice.
2. Every line rocks along in the same meter: four beats, with two light syllables between them.
3. Every couplet has the word that the floor just creaked.
4. The child repeats exactly the floor's words, in order, and they make a grammatical sentence.
5. The same seed gives the same lullaby, and the same diary gives the same next night. Without a
   diary, no file is touched, and another seed gives another message until every one has had its turn.
6. The excuses only get more threadbare.
7. The child is always safe: nothing that's sung, narrated or creaked can be heard as a threat to
   the child, even in a couplet with its creak filled in, read aloud without its commas, with a name
   or without. Every walk ends in the crib, unless the program is stopped or its output is lost.
8. No line is sung twice in a night, or in a week of a diary that only the program wrote. Lines that
   differ only in pet name, child's name or scapegoat count as the same.
9. A name changes only the pet names that address the child, and the line at the crib where the
   child sighs. Otherwise the night is the one that would have been played without it, and so are
   the diary's later nights.
10. A night is written only once the child is in the crib and the output has been taken, whether or
    not anyone reads it. So after Ctrl-C in the hall, or lost output, it's played again next time.
    It's written just as it was sung, and is never afterwards lost or changed, even if the songbook
    rewords its lines.
11. What the program says about a save is true of the diary. Tonight is in the diary if its message
    is under its heading, even if another walk wrote it, with another name. So the second of two
    walks at once may say that tonight may be in the diary, and so may one whose output was lost.
12. Every diary that the program has written still opens, up to the limit of 200,000,000 bytes, and
    the program never writes a longer one.

## Other rules of a night
- A message has 5 to 12 words, so that's how many steps there are. One more Enter lays the child down.
- A seed is any 64-bit whole number. Messages come round again, so seeds 7 and 2235 share one, which
  is sung with other choices. Editing the songbook may change which lullaby a seed or a diary gives.
- The house may be eerie, and the parent may despair or want a drink, so long as none of it is aimed
  at the child.
- The floor never creaks DROP. It may creak EAT, ATE or HATE on the way to something petty, and a
  couplet that only quotes one is harmless, even if it addresses the child.
- Any well-formed name is sung on trust, even if it's also a word or someone in the verse, like Gus.
  Rule 7 is judged as if it were a pet name.
- The parent keeps one scapegoat for the whole night, though later excuses may blame other things too.
- A creaked A rhymes with "day", THE with "huh", and OTHER with "another".

## Other rules of a feud
- Night 7's messages are only heard in a feud. Each way of giving a thing back has its own closing
  lines.
- New diaries with consecutive numbers open on different messages, until every theft has had its turn.
- A week's belonging is the one in its first message. A diary edited by hand may open on any theft,
  and may have a belonging again out of turn.
- For rule 8, the same excuse for another creak is another line, and so is a line that the songbook
  has reworded. Spacing doesn't make another line. In a diary, any word that could be a name counts
  as one if it stands where the child is addressed, even if it was put there by hand.
- If a diary edited by hand leaves no fresh line for a creak at that stage of the hall, an earlier
  night's comes back. That's judged at each step, so an earlier step tonight may have taken the last
  fresh line.
- A diary is UTF-8 text. It may have CR LF line ends, lack its last newline, or have just its title.
  Any line that isn't empty can stand as a sung line.
- A diary is refused if it's empty, or has an extra empty line (even at the end), a heading out of
  order, a night without two sung lines for each word, or a message that doesn't fit its night's kind
  and its week's belonging. The error names the file and the line. A file within the limit may take
  seconds and gigabytes to refuse.
- A diary has changed during the walk if its bytes have, or if it has appeared or gone. So of two
  walks at once, only the first to reach the crib is written.

## Other rules of stopping
- Ctrl-C stops the program at once.
- A wrong option exits with 2, before the walk starts. A bad name is one, and so is a `--seed` that
  isn't the diary's number, even with `--recap`. A diary that's refused exits with 1, whatever the
  `--seed`.
- If the input can't be read, or the night can't be written, the walk still finishes. Then the program
  gives each reason, and exits with 1.
- If the output can't be written, the program says so and exits with 101. If it's a closed pipe, it
  exits quietly with 141.
