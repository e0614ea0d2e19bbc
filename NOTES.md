# Notes

## Open questions
- The spec wants a message that's "different from seed to seed", but there are more seeds than
  short, petty sentences. So the seeds go through every message before any comes round again, and
  seeds 7 and 2235 get the same one. The alternative is to refuse any seed past the last message.
- The spec doesn't say what happens if the input ends halfway down the hall. The child has to be
  safe, so the parent walks the rest of the way without being asked. Ctrl-C is taken as leaving the
  game, and stops it at once. The alternative is to finish the walk then too.
- The spec doesn't say how dark a joke may be while the child is "always safe". The house may be
  eerie, and the parent may despair or want a drink, so long as none of it is aimed at the child.
  The floor is judged by its whole message, so it may creak PLEASE DROP or WE EAT YOUR on the way to
  something petty. The alternative is to cut those messages.

## Rules that must always hold
1. Every couplet rhymes, and never by singing the same sound twice.
2. Every line rocks along in the same meter: four beats, with two light syllables between them.
3. Every couplet has the word that the floor just creaked.
4. The child repeats exactly the floor's words, in order, and they make a grammatical sentence.
5. Another seed gives another message, until every message has had its turn. The same seed gives the
   same lullaby.
6. The excuses only get more threadbare, and no line is sung twice in one night.
7. The child is always safe: nothing that's sung, narrated or creaked can be heard as a threat to
   the child, even in a couplet with its creak filled in. Every walk ends in the crib, unless the
   program is stopped or its output is lost.

## Other rules
- A message has 5 to 12 words, so that's how many steps there are. One more Enter lays the child down.
- A seed is any 64-bit whole number. When a message comes round again, it's sung with other choices.
- The parent keeps one scapegoat, such as the pipes, for the whole night, though later excuses may
  blame other things too.
- A creaked A is sung to rhyme with "day", and THE to rhyme with "huh".
- If the input can't be read, the walk still finishes. Then the program says why, and exits with 1.
- If the output can't be written, the program says so and exits with 101. If it's a closed pipe, it
  exits quietly with 141.
- A wrong option exits with 2, before the walk starts.
- Editing the songbook may change which lullaby a seed gives.
