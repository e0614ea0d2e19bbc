# The words that can end a line, in families that rhyme. Words joined by = sound the same from their
# last stress on, as "knot" and "not" do, so they don't count as rhyming with each other.

ack:
  back crack pack quack rack shack snack track
air:
  air=midair bear care chair fair hair=hare prayer spare stair=stare there wear
and:
  and band=banned demand expand grand hand land planned sand understand
ast:
  aghast fast last mast past vast
at:
  at bat cat chat flat hat mat rat spat that
ate:
  ate debate gate great hate late plate rate rotate state
av:
  gav have lav nav sav
ay:
  a away=way ballet bay day gray hay may okay pay pray say stay sway
ed:
  bed bread dread fed head instead read=red said shed thread
ee:
  agree=degree be=bee fee flea free guarantee=tea key knee me sea three tree we
eep:
  cheap creep heap keep sheep sleep steep sweep weep
eet:
  eat feet heat receipt retreat sheet street sweet wheat
eez:
  bees breeze cheese knees overseas please sneeze trees wheeze
en:
  again amen=men den hen pen ten then when zen
ent:
  cement=meant content=tent lent rent scent vent went
est:
  best dressed guest nest possessed request rest test vest west
ice:
  advice dice ice mice nice price rice spice suffice twice
id:
  bid did grid hid kid lid madrid sid skid slid squid
ill:
  bill chill drill hill mill nil phil sill spill still until will
in:
  bin chin gin grin in thin tin violin win
ipper:
  chipper clipper dipper flipper kipper skipper slipper tipper zipper
it:
  admit=submit bit fit it knit lit quit sit wit writ
ite:
  kite light=polite night=tonight quite right spite tight white
iz:
  fizz frizz his is liz quiz whiz
o:
  below=hello glow go grow know=no owe row slow so
oat:
  boat coat float goat moat=remote note quote stoat throat vote wrote
ock:
  block clock dock flock frock knock lock rock shock sock
oo:
  blue boo clue coo dew=do flue glue goo moo new=knew peru shoe sue to=too=two true view who you zoo
oon:
  balloon bassoon=monsoon=soon cocoon=raccoon june moon noon spoon swoon tune
op:
  cop hop mop plop shop slop stop swap top
or:
  anymore=more before=for=four core=decor door drawer floor ignore or roar score shore snore sore
  store war=wore your
ot:
  forgot=got hot knot=not lot plot pot spot trot yacht
out:
  about doubt grout out shout spout trout
ug:
  bug hug mug plug rug shrug slug smug
uh:
  duh huh=uh-huh the uh=nuh-uh
un:
  bun done fun none=nun one=won run sun
us:
  bus cuss=discuss fuss gus plus us
uther:
  another brother mother other
uv:
  above dove glove guv love of=thereof shove
y:
  by=goodbye cry eye lie pie sigh sky why
