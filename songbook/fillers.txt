# The scapegoats and the pet names, as patterns (see src/patterns.stet). excuses.txt names the first
# three headings, so the words under each of those have to be stressed alike.

# What the parent blames. One of these takes the blame for the whole night.
them:
  pipes
  drains
  owls
  moths
  geese
  frogs
  trees

# Pet names of one syllable.
dear:
  [dear|love|pet|lamb]

# Pet names of two syllables, the first the stronger.
darling:
  [darling|sweetheart|pumpkin|poppet|dumpling|treasure|angel|button]

# Pet names of either kind that some replies have, but that fill in no excuse. They're listed so that
# the child's name can be sung in their place, and a line in a diary is still known if one is swapped
# for another.
other pet name:
  [sweet|dove|bunny|lambkin|precious]
