# How every word in the songbook is stressed. A heading has a mark for each syllable:
#   /  has to fall on a beat
#   x  can't fall on a beat
#   ?  can be sung either way

x:
  a an and of the
?:
  at ate back be bed best bin bit blue bread bun by care cat chair cheap cheese clock coat dear did do
  door drawer drop eat fee feet fit for four glove go guest hat hate have hid in is it june keep key
  know last late lent lid lot love mat may mice mop more mug new nice night noon not one or out owe
  pay pen pie pipes please quite rate red rent rice rug said say shed shoe sleep sock soon spare spill
  spoon still sweep ten that that's they three through to tune two us vest vote we wear when will wore
  you your
/x:
  often other slipper
?x:
  coming only
x/:
  again demand discuss goodbye receipt remote request tonight until
