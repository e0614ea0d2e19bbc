# The phrases that messages.txt and returns.txt name.

belonging:
  OTHER [SOCK|SHOE|SLIPPER|GLOVE|REMOTE]
  [BEST|NICE|NEW|BLUE] [PEN|SPOON|MUG]
  [RED|BEST] [HAT|SOCK]
  SPARE [KEY|REMOTE|LID]
  OTHER [RED|BLUE|NEW] [SOCK|SLIPPER|GLOVE]

garment:
  OTHER [SOCK|SHOE|SLIPPER|GLOVE]
  [BEST|NEW|RED|BLUE] [HAT|VEST|COAT]

furnishing:
  [NEW|RED|BLUE|CHEAP] [RUG|CHAIR|CLOCK|MAT]

present:
  [NEW|NICE|RED|BLUE|NICE NEW] [RUG|MAT|MOP]

occasion:
  IN BED
  AT [TWO|THREE|FOUR]
  BY THE BIN
  IN THE SHED
