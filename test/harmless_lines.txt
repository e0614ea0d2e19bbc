# Lines that have a word for the child or a word for harm, and that are harmless all the same.
# src/safety.tests names any such line that's missing here. Before you add one, read it as a worried
# parent would, beside any line that it may be sung with. If it can be heard as a threat to the
# child, reword it instead. Verse is listed as it's heard, without its commas. Try it with a name in
# place of each pet name too.

excuses.txt:
  That's only the <them> <dear> they [often say <DUM>|mutter <daDUM>]
  Lie still little <darling> the <them> [just said <DUM>|said <daDUM>]
  All over the world <dear> the <them> [whisper <DUM>|sigh <daDUM>]
  Oh rock-a-bye <darling> the <them> [have said <DUM>|said <daDUM>]
  It's still just the <them> <dear> they've [learned to say <DUM>|added <daDUM>]
  The <them> are from France where "sweet dreams" [is just <DUM>|is <daDUM>]
  That's only the fridge <dear> [I've set it to <DUM>|it's set to <daDUM>]
  The next verse as you know is called Little Bo SOCK
  You remember the dish who ran off with the SPOON
  It's a story my <darling> about a glass SLIPPER
  The <them> are in love <dear>. Significant OTHER
  The <them> sign their letters sincerely <dear> YOUR
  It's how a French piglet says yes to you: WE
  The moon's an old baby but sometimes she's NEW
  The <them> want the channel changed. Hence <dear> REMOTE
  Old Hamlet is sleepy. To be <dear> or NOT
  The <them> are just sending their very best LOVE
  Is there anyone <darling> who's [never said <DUM>|not said <daDUM>]
  That was just my last nerve <dear>. It [snapped and went <DUM>|whimpered <daDUM>]
  The wheels on the bus as we [know <dear> go <DUM>|know go <daDUM>]
  It's a house that can talk <dear>. Now isn't that NICE
  And so blah blah a pumpkin and blah a glass SLIPPER
  I am waiting my <darling> for one other SHOE
  If that isn't the <them> I will eat my own HAT
  On a scale <dear> of one to not coping I'm TEN
  I have no more excuses. That's it <dear>. That's IT
  It's the <them>. And yes floorboard I'm looking at YOU
  That's the <them> taking pictures my <darling>. Say CHEESE
  It's the floor. Yes it talks. And you know talk is CHEAP
  Say good night to my reason my <darling>. GOODBYE

replies.txt:
  and there's nobody here but yourself and your bear.
  and that faraway snore is your old Uncle Gav.
  and there's nothing but dreams for your warm little head.
  and the roses are yawning out sweet sleepy scent.
  and the goat on the mountain has tucked in her kid.
  and your blanket is tucked right up under your chin.
  and the bunny is down to his very last hop.
  and you're rolled in your blanket as snug as a bug.
  and it's lovely and warm in your blanket now huh?
  and you're drifting to dreamland uh-huh dear uh-huh.
  and the stars are like dear little sweet little... uh.
  and each lamb on the hill is asleep by its mother.
  and the stars go to bed dear one after another.
  and the night is as soft as the down on a dove.
  and those feet on the ceiling are after a snack.
  and that's only the armchair dear growing some hair.
  and it's restful for tables to hang in midair.
  and that's only a glove with I hope dear no hand.
  and it's heat little dumpling that makes words expand.
  and the pictures look better hung that other way.
  and the ceiling's designed little button to sway.
  and a carpet my love is expected to creep.
  and a closet like you is entitled to sneeze.
  and it's only a drill dear it's only a test.
  and it's dull to have curtains that always hang still.
  and that slap is a walrus adjusting its flipper.
  and the laugh in the laundry is just your Aunt Liz.
  and a hallway like you needs some evenings to grow.
  and it's natural sweetheart for slippers to float.
  and that's only the chimney dear clearing its throat.
  and it's manners my darling that make the walls knock.
  and fourteen is a thing you can hear from a clock.
  and the hall's the same length that it was dear before.
  and I did know the reason my love but forgot.
  and that's only the you know the thingummy uh.
  and a wardrobe is meant to have fingers dear. Duh.
  and that thing with eight legs is a rare sort of dove.
  and the mop and the bucket are simply in love.
  and I'd settle my pet for a dirt-bottomed shack.
  and when you have a mortgage you'll quite understand.
  and I've run out of reasons my lamb and that's that.
  and we're moving my pumpkin to some other state.
  and I'm great little bunny. I'm doing just great.
  and I'm owed after this a large glass of cab sav.
  and I'm not as a rule dear a person to pray.
  and there's always your grandma's if she'll let us stay.
  and my nerves little poppet are down to one thread.
  and I could have bought llamas my darling instead.
  and if anyone asks you heard nothing from me.
  and I see now my dove why the house was so cheap.
  and I'll just tuck you in and go off for a weep.
  and I'm losing a quarrel with lumber my sweet.
  and that knocking you hear is just both of my knees.
  and I hear that they're hiring my love overseas.
  and I'm begging you hallway I'm begging you please.
  and so hush-a-bye hush-a-bye help us amen.
  and how nice it would be love to live in a tent.
  and the word is "historic" my sweet not "possessed."
  and I'm seeking my sweetheart some legal advice.
  and I'm new at this darling so work with me kid.
  and I'd like certain planks to recall I've a drill.
  and I'm fighting a floor and the floor dear may win.
  and the drink that this grown-up has earned is a gin.
  and the ship is just fine says your whimpering skipper.
  and I love you my treasure and also I quit.
  and I'm lying my angel but only a bit.
  and it's fashion my love that has turned my hair white.
  and I wasn't aware there would be dear a quiz.
  and the truth is my darling I simply don't know.
  and there isn't a hall if you live on a boat.
  and I'm humming my sweet from contentment not shock.
  and between you and me love I haven't a clue.
  and the people who sold us this hallway they knew.
  and tomorrow my lambkin we're going to sue.
  and the priest says he can't fit us in until noon.
  and tomorrow we're living my lamb at the store.
  and I used to have hobbies and friends dear before.
  and I'm sorry my sweet but that's all that I've got.
  and there's carpet I'm told if you live on a yacht.
  and this whisper my love is a very small shout.
  and there's wine in the kitchen. I won't need a mug.
  and I'm not going mad little bunny. Nuh-uh.
  and it's taking my all dear to tiptoe not run.
  and of further ideas my dove I have none.
  and it's lucky you're here or I'd probably cuss.
  and at six in the morning my love there's a bus.
  and I'm thirty-six darling and I want my mother.
  and I'm done with this house dear. We're buying another.
  and I'm making this up as I go little love.
  and we'll sleep in the car dear if push comes to shove.
  and I offered a truce and the floor kept the dove.
  and it's only the grown-up who's going to cry.
  and I beg you my precious to never ask why.
  and that stuff at the start little lamb was a lie.

fillers.txt:
  [dear|love|pet|lamb]
  [darling|sweetheart|pumpkin|poppet|dumpling|treasure|angel|button]
  [sweet|dove|bunny|lambkin|precious]

narration.txt:
  It is ten past three, and the child has finally gone heavy on your shoulder.
  It took four stories, two cups of water and a lap of the kitchen, but the child is asleep.
  The child is asleep on your collarbone, holding a cracker.
  After two hours, the child's eyes have closed. Your left arm went to sleep some time ago.
  The child is asleep, one fist wound firmly into your hair.
  You step squarely on a building block, and scream with your eyebrows.
  You mouth the word "please" at the floor, and step.
  The child snuffles. You croon:
  You sway a little, and sing:
  One small ear twitches. You whisper:
  You sing into the top of a warm head:
  One small eyebrow goes up. You sing, quickly:
  The child stirs. You whisper, a little too brightly:
  The thumb comes out of the mouth. You croon:
  The child frowns in a thoughtful way. You hurry on:
  You sing, tenderly, through your teeth:
  An eyelid flickers. You sing for all you're worth:
  With a tear running into your ear, you croon:
  You open your mouth, and hope that there's a song in it:

aftermaths.txt:
  With a toddler in the house, this should not be a problem.

story.stet:
  It is steps to the crib, and the floor has something to say.
  crib [Enter: take a step]
  crib [Enter: lay the child down]
  You lower the child onto the mattress, and slide your arm out an inch at a time.
  Eyes shut, warm and perfectly safe, the child says:
  The child sighs, and sleeps soundly on.
