# Notes

## Open questions
- The spec wants a message that's "different from seed to seed", but there are more seeds than
  short, petty sentences. So the seeds go through every message before any comes round again.
- The spec doesn't say what happens if the input ends halfway down the hall. The child has to be
  safe, so the parent walks the rest of the way without being asked.

## Rules that must always hold
1. Every couplet rhymes, and never by singing the same sound twice.
2. Every line rocks along in the same meter: four beats, with two light syllables between them.
3. Every couplet has the word that the floor just creaked.
4. The child repeats exactly the floor's words, in order, and they make a grammatical sentence.
5. Another seed gives another message, and the same seed gives the same lullaby.
6. The excuses only get more threadbare, and no line is sung twice in one night.
7. The child is always safe: nothing threatens the child, and every walk ends in the crib.
