# How every word in the songbook is stressed. A heading has a mark for each syllable:
#   /  has to fall on a beat
#   x  can't fall on a beat
#   ?  can be sung either way
# A word under ?x is light enough to hurry over between two beats, as in "a COAT coming IN".

x:
  a an and of the
?:
  age air all am are aren't arm as ask asks at ate aunt baa back band bank banned barn bat bay be
  beams bear bear's bed bee been bees beg best bid big bill bin bird bit blah blame block blow blown
  blue bo boards boat boats boo book books boots both bought bound brains bread break breathe breeze
  brooms brown buds bug bulbs bun bus but by cab call called calm came can can't car car's care
  cares cat cat's cave chair chairs changed chap chat cheap cheese chicks chill chin clear click
  clock clock's clocks close clouds clue coat coats coins come comes coo cooks cools cop core couch
  cough coughed could cow cow's cows crack crawl creep crook crumbs cry cups curled cuss damp dark
  date dawn day days dear deep den dew dice did dish do dock does dog dolls don't done door door's
  doubt dove doves down dozed draft drains drawer drawn dread dream dreamed dreams dressed drill
  drink dry duck duh dull dunked e each earned ears eat egg eight elm end eye eyes face fair
  far fast fat fed fee feel feet fern field fine first fit fizz flat flea float flock floor floor's
  floors flue fly for form four france free french fridge friends frizz frock frogs from fun fuss
  game gate gav geese get ghost ghosts gin glass glove glow glows glue go goat goes gone goo good
  got grain grand gray great grid grin grout grow grown guest gus guv had hair half hall hall's hand
  hands hang hard hare has hat hate have haves hay he he's head heads heap hear heard heat hedge
  help hen hence her here hid hill hills his hive home hop hope hot hour house how hug hugged huh
  hum hung hush i i'd i'll i'm i've ice if in ink is it it's its joined jokes joy jump june just
  keep kept key kid kind kissed kite knee knees knew knit knock knot know la laid lain lamb lambs
  lamp lamp's lamps land large last late laugh lav lay lean learned least legs length lent less let
  let's lets lid lie light lights like likes line lit live lived lives liz lock long look looks lost
  lot lots love lulled lurch mad made make makes man mast mat may me mean means meant men mice milk
  mill mine miss moan moat mole month moo moon moon's mop more most moth moths mouse move moved
  moves much mug must my name named names nav need
  needs nerve nerves nest new next nice night nil nine no
  none noon nose not note now nun off oh old on once one ones or our out owe owed owl owls own pack
  pairs part passed past pay pen pet phil pie pile pipes place plank planks planned plate plates
  play plays please plip plop plot plug plus poise poor pot pray prayer price priest prone proud
  prove pulled pulse purrs push put quack quilt quit quite quiz quote rack rain rain's rake ran rare
  rat rate read real red rent rest rhymes rice right roar rock rolled round row rows rug rug's rule
  run rung said sale same sand sang sat sav saw
  say says scale scarf scent school score screech sea seats
  see seen set shack shape share she she'll she's shed sheep sheet shelf ship shirts shock shoe shop
  shore should shout shove shrug sid sides sigh sign sill since sing sit six skid skin sky slap
  sleep slid slop slow slug small smell smile smug
  snack snail snapped sneeze snip snore snug so sock
  socks soft sold some song soon sore sort sound south space spare spat spice spill spite sponge
  spoon spoons spot spout squid stair stairs stand star stare stars start state stay steep stiff
  still stoat stock stop stopped store stream street stuck
  stuff such sue sun sun's sure swap sway swear
  sweep sweet swoon tail take takes talk talks tall tank tea tell ten tends tent test that that's
  their them's theme then there there's these they they're they've thin thing things think this
  those though thought thread three throat through thump tight tile time tin to told tongs too top
  track trade trains treat tree trees trot trout truce true truth tuck tucked tune turned twice
  twitch two uh up us used vast vent verse vest view voice vote walks wall wall's walls waltz want
  wants war warm was washed wave waves way we we'll we're we've wear weep well went west what wheat
  wheels wheeze when where which white whiz who who's whole whose why will win wind wind's wine
  winked wit with wits won won't wood word words wore work world would wren writ wrote yacht year
  years yes you you'll you're young your youth zen zoo
/x:
  absence added agent also angel answer antlers apples armchair asking asthma attic attic's baby
  backward baker baseboard bathtub bathtub's bedtime begging better bishop blackbirds blanket
  blankets bobbing bookcase bowling brother bucket buckets building bunnies bunny butler butter
  button buttoned buying carpet cavern ceiling ceiling's chances changing channel chanting chatty
  chimney chipper circle clearing clipper closet closet's clover colors combing cookie cookies
  coping corner corner's country cousin covers crossword cuckoo's cuddled curtains cushion daisies
  darling decent didn't dilly dipper dishes doing doorknobs doorway dreaming dreamland dresser
  drinking drowsing ducklings dumpling earthquake echo elbows evening evenings fashion faucets
  feeling fighting fingers finish flicker flipper floorboard fluffy foghorn folding footsteps
  forecast foxes further garden gather gentle glitter glowworms grandma's grandpa growing grown-up
  gurgles hallway hallways hamlet hammocks have-nots haven't having hedgehog hiring hobbies
  holding homey hooting horses hot-air houses humming interest keeping keyhole kindly kipper kisses
  kitchen kittens knocking lady lambkin landing landing's latching later laundry lawyer leaflet
  learning leaving legal lesser letters lifting likely limping lions listing llamas looking losing
  lovely lucky lumber lying making manage manners meadow meaning meeting mention middle miller
  milling minor mirror mittens moonlight morning mortgage mostly mother mountain mutter naughty
  needed neighbor nickname night-light nightcap nightgown nodded nodding noises normal nothing
  notice ocean offered often onto oozes open packing painting pantry parent party passing password
  pattern patting peeling penguins people person physics pictures piglet pillows placing planning
  pleading plumber poker ponies poppet portrait portrait's portraits precious pricing prowling
  pumpkin puppet puppy's quarrel questions quiet rabbits rafters rattle really reason reasons
  record rested restful resting ripple river rocker rocking roses rumble sailor's sandman saucer
  saucers saying seeing seeking sending sentence serving settle shadow's shadows shepherd shopping
  shutting sideboard sighing simple simply sipping skipper sleeping slightly slipper slippers slowly
  snoozing snoring soda's sofa solid something sometime sometimes somewhere sorry sparrows speaking
  spiders spooning spotted staircase standing starting statue stopping stories story stranger
  studied study sugar sunning sunrise survey sweetheart sweetly table tables talking teapot teddy
  thickest thinking tickle ticklish timber tipper tipping tiptoe toaster's tortoise treasure trumpet
  tucking tuesday tugboats tummy turning twinkle twitching under vacuum waiting walrus wanting
  wardrobe wardrobe's wasn't wearing weeping whimpered window's wishing woman wouldn't writing
  yawning zipper
?x:
  after always any bedding being calling certain climbing coming concrete counting cozy crawling
  doesn't drifting drowsy even every extra filling final finding friendly fully getting giving going
  hairy into isn't leaning letting little living moving murmur never only other over playing reading
  running sailing settled silver sleepy softly strictly taking telling ticking trying uncle very
  walking washing welcome whisper winter
x/:
  above admit advice afloat again aghast agree amen apart asleep aware away ballet balloon bassoon
  because before believe below between beyond cement cocoon content debate decor degree demand
  designed discuss downstairs escaped expand explain forget forgot fourteen goodbye hello ignore
  imply inside instead madrid midair monsoon myself nuh-uh okay peru polite possessed raccoon recall
  receipt remind remote request retreat reviewed rotate suffice surprise themselves thereof tonight
  uh-huh unless unplugged yourself
x?:
  about cannot except until upon without
/x?:
  dollar-store faraway hush-a-bye lullaby rock-a-bye self-employed thirty-six
/xx:
  anyone anyone's anything banisters beautiful buttery character comforting dickory dirt-bottomed
  everything's favorite furniture gentleman grandfather grandmother hickory horribly hovering
  lavender's natural nobody off-duty ottoman paneling perfectly personal probably radio recently
  slithering slumbering somebody somebody's tentacle's thingummy tiptoeing wallpaper wallpaper's
  wandering whimpering whispering wondering
x/x:
  adjusting another attempting contented contentment correctly decided entitled excuses expected
  historic ideas inspected macdonald opinions pajamas politely recalling rehearsing releases
  remember resembles sincerely tomorrow whatever whoever
xx/:
  anymore guarantee overseas understand violin
x/xx:
  articulate available mysterious professional significant
