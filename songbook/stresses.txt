# How every word in the songbook is stressed. A heading has a mark for each syllable:
#   /  has to fall on a beat
#   x  can't fall on a beat
#   ?  can be sung either way
# A word under ?x is light enough to hurry over between two beats, as in "a COAT coming IN".

x:
  a an and of the
?:
  air all am are as ask asks at ate aunt back band bank banned barn bat bay be bear bear's bed bee
  been bees beg best bid big bill bin bit block blue board boards boat boats boo book boots both
  bound bread breathe breeze brooms brown buds bug bulbs bun bus but by cab called can can't car
  car's care cat cat's chair chairs chat cheap cheese chicks chill chin clear click clock clock's
  clocks close clouds clue coat coats come comes coo cop core coughed cow cow's crack crawl creep
  crook crumbs cry cups curled cuss damp dark dawn day days dear deep den dew did do dock does dog
  dolls don't done door doubt dove doves down dozed draft drawer drawn dread dream dreams dressed
  drill drop dry duck duh dull dunked each ears eat elm end eye eyes face fair fast fat fed fee feet
  fern field fine fit fizz flat flea float flock floor floor's for four free friends frizz from fun
  fuss game gate gav get ghost gin glass glove glow glue go goat goes gone good got grain grand gray
  great grin grout grow grown guest gus had hair half hall hall's hand hang hard has hat hate have
  hay he head heads heap hear heard heat help hen her here hid hill hills his hive home hop hope hot
  hour house how hug huh hung i i'd i'll i'm i've ice if in is it it's its jokes joy jump june just
  keep kept key kid kind kite knee knees knew knit knock knot know laid lamb lambs lamp lamp's lamps
  land large last late laugh lav lay lean learned least length lent let let's lid lie light lights
  like likes lit live lives liz lock long look looks loose lot lots love lulled lurch mad made make
  makes man mast mat may me means meant men mice milk mill mine miss moan month moo moon moon's mop
  more most moth moved mug must my nails named nav need needs nest new next nice night nil no none
  noon nose not note now nun off old on once one ones or out owe owed owl pack pairs part passed
  past pay pen pet phil pie pile pipes plank planks planned plate plates plays please plip plop plot
  plug plus poor pot pray prayer price priest pulled pulse put quack quilt quit quite quiz rack
  rain's rake rate read red rent rest rhymes rice right roar rock rolled round row rows rug rug's
  rule run said sale same sand sat sav say says scent sea seats see shack shape she'll shed sheep
  sheet shelf ship shirts shock shoe shop shore should shout shove shrug sides sigh sill since sit
  six skin sky slap sleep slid slow small smile smug snack snail sneeze snore snug so sock soft sold
  some soon sore sort sound space spare spice spill spite spoon spot spout squid stair stairs stand
  stare stars start state stay steep stiff still stock stop stopped store stream street stuff sue
  sun sun's sure swap sway sweep sweet tail take takes tank ten tent test that that's their then
  there there's these they they're thin thing things think this those though thought thread three
  throat through thump tight time tin to told too top towel track trade trains treat tree trees trot
  trout true truth tuck tucked tune turned twice twitch two uh up us used vast vent verse vest view
  voice vote walks wall walls waltz want war warm was washed wave waves way we we're we've wear weep
  well went west what wheat wheeze when where which white whiz who who's whole why will win wind
  wind's wine wit with won won't wood word words wore work would wren yacht yes you you'll you're
  young your zoo
/x:
  also angel answer apples asking asthma attic attic's backward baker baseboard bedtime begging
  better blackbirds blanket blankets bobbing bookcase bottle brother buckets building bunnies bunny
  button buttoned buying calling carpet cavern ceiling ceiling's changing chatty chimney chipper
  clearing closet clover combing cookie cookies corner corner's counting covers cuddled curtains
  cushion daisies darling dipper dishes doing doorknobs doorway dreaming dreamland dresser drinking
  drowsing drowsy ducklings dumpling echo elbows evenings fashion faucets feeling fighting fingers
  finish flicker flipper floorboard fluffy folding footsteps forward foxes further garden gather
  gentle glowworms grandma's hallway hallways hammocks hanging haven't having hiring hobbies holding
  hooting horses houses humming interest keyhole kindly kipper kitchen kittens knocking lady lambkin
  landing latching later laundry leaflet learning legal lifting likely limping lions losing lovely
  lucky lumber lying making manage manners meadow middle miller's milling mirror mittens moonlight
  morning mortgage mostly mother mountain naughty neighbor never night-light nightcap nightgown
  nodding noises normal nothing notice ocean often onto open packing painting pantry parent passing
  pattern patting peeling penguins people person physics pictures plumber ponies poppet portraits
  precious pumpkin puppy's quarrel questions quiet rabbits rafters really reason reasons record
  resting ripple river rocker rocking roses rumble sailor's sandman saucer saucers saying seeing
  seeking settle shadows shaking shepherd shutting simple simply sipping skipper sleeping slightly
  slipper slippers slowly snoozing snoring soda's sofa solid something sometime somewhere sorry
  sparrows spiders staircase standing starting stopping stories stranger sugar sunrise sweetheart
  sweetly table taking talking teapot teddy thinking ticklish tipping tiptoe treasure tucking
  tuesday tugboats turning under walrus wardrobe warming wasn't wearing weeping whisper window's
  writing yawning zipper
?x:
  after always any being certain coming concrete cozy crawling drifting even extra filling final
  finding friendly fully getting giving going hairy into isn't letting little living moving only
  other over reading running sailing settled silver sleepy telling trying uncle very walking washing
x/:
  above admit advice afloat again aghast agree amen asleep aware away ballet balloon bassoon because
  before below between beyond cement cocoon content debate decor degree demand designed discuss
  expand explain forgot fourteen goodbye hello ignore inside instead madrid myself nuh-uh okay peru
  polite possessed raccoon recall receipt remind remote report request retreat rotate suffice
  themselves tonight uh-huh unless yourself
x?:
  about cannot except until without
/x?:
  faraway hush-a-bye lullaby thirty-six
/xx:
  anyone anyone's beautiful buttery comforting dirt-bottomed everything's favorite furniture natural
  nobody off-duty paneling perfectly probably radio slithering slumbering somebody somebody's
  thingummy tiptoeing wallpaper's whimpering wondering
x/x:
  adjusting another attempting contentment decided entitled excuses expected historic ideas
  inspected opinions pajamas politely rehearsing resembles tomorrow whatever whoever
xx/:
  anymore guarantee overseas understand violin
x/xx:
  articulate mysterious professional
