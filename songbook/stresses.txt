# How every word in the songbook is stressed. A heading has a mark for each syllable:
#   /  has to fall on a beat
#   x  can't fall on a beat
#   ?  can be sung either way
# A word under ?x is light enough to hurry over between two beats, as in "a COAT coming IN".

x:
  a an and of the
?:
  air all am are as ask asks at ate aunt baa back band bank banned barn bat bay be bear bear's bed
  bee been bees beg best bid big bill bin bird bit blah block blow blown blue bo boards boat boats
  boo book boots both bound bread breathe breeze brooms brown buds bug bulbs bun bus but by cab
  called calm came can can't car car's care cares cat cat's chair chairs changed chat cheap cheese
  chicks chill chin clear click clock clock's clocks close clouds clue coat coats come comes coo
  cools cop core coughed cow cow's cows crack crawl creep crook crumbs cry cups curled cuss damp
  dark date dawn day days dear deep den dew did dish do dock does dog dolls don't done door doubt
  dove doves down dozed draft drains drawer drawn dread
  dream dreamed dreams dressed drill drink drop dry duck
  duh dull dunked e each earned ears eat elm end eye
  eyes face fair fast fat fed fee feet fern field fine
  first fit fizz flat flea float flock floor floor's for form four france free french fridge friends
  frizz frogs from fun fuss game gate gav geese get ghost gin glass glove glow glue go goat goes
  gone good got grain grand gray great grin grout grow grown guest gus had hair half hall hall's
  hand hands hang hard has hat hate have haves hay he he's head heads heap hear heard heat help hen
  hence her here hid hill hills his hive home hop hope hot hour house how hug huh hum hung hush i
  i'd i'll i'm i've ice if in is it it's its jokes joy jump june just keep kept key kid kind kite
  knee knees knew knit knock knot know la laid lamb lambs lamp lamp's lamps land large last late
  laugh lav lay lean learned least length lent less let let's lets lid lie light lights like likes
  line lit live lived lives liz lock long look looks lost lot lots love lulled lurch mad made make
  makes man mast mat may me mean means meant men mice milk mill mine miss moan month moo moon moon's
  mop more most moth moths mouse moved much mug must my name named nav need needs nerve nest
  new next nice night nil nine no none noon nose not note now nun off oh old on once one ones or our
  out owe owed owl owls own pack pairs part passed past pay pen pet phil pie pile pipes place plank
  planks planned plate plates play plays please plip plop plot plug plus poor pot pray prayer price
  priest pulled pulse put quack quilt quit quite quiz rack rain's rake ran rare rate read real red
  rent rest rhymes rice right roar rock rolled round row rows rug rug's rule run said sale same sand
  sang sat sav say says scale scent school sea seats see set shack shape she she'll she's shed sheep
  sheet shelf ship shirts shock shoe shop shore should shout shove shrug sides sigh sign sill since
  sing sit six skin sky slap sleep slid slow small smile smug snack snail snapped sneeze snore snug
  so sock soft sold some song soon sore sort sound space spare spice spill spite sponge spoon spot
  spout squid stair stairs stand star stare stars start state stay steep stiff still stock stop
  stopped store stream street stuck stuff sue sun sun's sure swap sway swear sweep sweet tail take
  takes talk talks tank tell ten tends tent test that that's their them's theme then there there's
  these they they're they've thin thing things think this those though thought thread three throat
  through thump tight time tin to told too top track trade trains treat tree trees trot trout true
  truth tuck tucked tune turned twice twitch two uh up us used vast vent verse vest view voice vote
  walks wall walls waltz want wants war warm was washed wave waves way we we'll we're we've wear weep
  well went west what wheat wheels wheeze when where which white whiz who who's whole whose why will
  win wind wind's wine wit with won won't wood word words wore work world would wren yacht year yes
  you you'll you're young your youth zoo
/x:
  added also angel answer apples asking asthma attic attic's baby backward baker baseboard bedtime
  begging better blackbirds blanket blankets bobbing bookcase bowling brother bucket buckets
  building bunnies bunny button buttoned buying carpet cavern ceiling ceiling's chances changing
  channel chatty chimney chipper clearing closet clover colors combing cookie cookies coping corner
  corner's country cousin covers crossword cuddled curtains cushion daisies darling didn't dilly
  dipper dishes doing doorknobs doorway dreaming dreamland dresser drinking drowsing ducklings
  dumpling earthquake echo elbows evening evenings fashion faucets feeling fighting fingers finish
  flicker flipper floorboard fluffy folding footsteps forecast foxes further garden gather gentle
  glowworms grandma's growing grown-up gurgles hallway
  hallways hamlet hammocks hanging have-nots haven't
  having hiring hobbies holding hooting horses houses humming interest keyhole kindly kipper kisses
  kitchen kittens knocking lady lambkin landing latching later laundry lawyer leaflet learning legal
  lesser letters lifting likely limping lions looking
  losing lovely lucky lumber lying making manage manners
  meadow meaning meeting mention middle miller milling mirror mittens moonlight morning mortgage
  mostly mother mountain mutter naughty needed neighbor nickname night-light nightcap nightgown
  nodding noises normal nothing notice ocean often onto open packing painting pantry parent party
  passing password pattern patting peeling penguins people person physics pictures piglet pleading
  plumber ponies poppet portraits precious pumpkin puppet puppy's quarrel questions quiet rabbits
  rafters really reason reasons record rested resting ripple river rocker rocking roses rumble
  sailor's sandman saucer saucers saying seeing seeking sending sentence settle shadows shepherd
  shopping shutting sighing simple simply sipping skipper sleeping slightly slipper slippers slowly
  snoozing snoring soda's sofa solid something sometime sometimes somewhere sorry sparrows spiders
  spotted staircase standing starting stopping stories story stranger studied study sugar sunning
  sunrise sweetheart sweetly table talking teapot teddy thinking tickle ticklish timber tipping
  tiptoe treasure trumpet tucking tuesday tugboats tummy turning twinkle twitching under waiting
  walrus wanting wardrobe wasn't wearing weeping whimpered window's wishing woman writing yawning
  zipper
?x:
  after always any bedding being calling certain coming concrete counting cozy crawling drifting
  drowsy even extra filling final finding friendly fully getting giving going hairy into isn't
  letting little living moving murmur never only other over reading running sailing settled silver
  sleepy softly taking telling ticking trying uncle very walking washing whisper
x/:
  above admit advice afloat again aghast agree amen asleep aware away ballet balloon bassoon
  because before believe below between beyond cement cocoon content debate decor degree demand
  designed discuss escaped expand explain forget forgot fourteen goodbye hello ignore inside instead
  madrid myself nuh-uh okay peru polite possessed raccoon recall receipt remind remote request
  retreat reviewed rotate suffice surprise themselves tonight uh-huh unless yourself
x?:
  about cannot except until upon without
/x?:
  faraway hush-a-bye lullaby rock-a-bye thirty-six
/xx:
  anyone anyone's anything beautiful buttery comforting dickory dirt-bottomed everything's favorite
  furniture grandmother hickory lavender's natural nobody off-duty paneling perfectly probably radio
  slithering slumbering somebody somebody's tentacle's thingummy tiptoeing wallpaper's whimpering
  whispering wondering
x/x:
  adjusting another attempting contented contentment correctly decided entitled excuses expected
  historic ideas inspected macdonald opinions pajamas politely rehearsing releases remember
  resembles sincerely tomorrow whatever whoever
xx/:
  anymore guarantee overseas understand violin
x/xx:
  articulate mysterious professional significant
