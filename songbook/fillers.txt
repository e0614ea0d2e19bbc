# The words that excuses.txt names. Those under one heading are all stressed alike.

# What the parent blames. One of these takes the blame for the whole night.
them:
  pipes
  drains
  owls
  moths
  geese
  frogs
  trees

dear:
  [dear|love|pet|lamb]

darling:
  [darling|sweetheart|pumpkin|poppet|dumpling|treasure|angel|button]

# No excuse names these, but some replies have them. They're listed so that the child's name can be
# sung in their place, and a line in a diary is still known if one is swapped for another.
other pet name:
  [sweet|dove|bunny|lambkin|precious]
