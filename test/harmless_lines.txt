# Lines that have a word for the child or a word for harm, and that are harmless all the same.
# src/safety.tests names any such line that's missing here. Before you add one, read it as a worried
# parent would, beside any line that it may be sung with. If it can be heard as a threat to the
# child, reword it instead.

excuses.txt:
  The next verse, as you know, is called Little Bo SOCK,
  You remember the dish, who ran off with the SPOON,
  The <them> are in love, <dear>. Significant OTHER,
  The <them> sign their letters sincerely, <dear>, YOUR,
  It's how a French piglet says yes to you: WE,
  The moon's an old baby, but sometimes she's NEW,
  The <them> are just sending their very best LOVE,
  And so blah, blah, a pumpkin, and blah, a glass SLIPPER,
  If that isn't the <them>, I will eat my own HAT,
  It's the <them>. And yes, floorboard, I'm looking at YOU,
  It's the floor. Yes, it talks. And you know, talk is CHEAP,

replies.txt:
  and there's nobody here but yourself and your bear.
  and that faraway snore is your old Uncle Gav.
  and there's nothing but dreams for your warm little head.
  and the goat on the mountain has tucked in her kid.
  and your blanket is tucked right up under your chin.
  and you're rolled in your blanket as snug as a bug.
  and it's lovely and warm in your blanket, now, huh?
  and you're drifting to dreamland, uh-huh, dear, uh-huh.
  and the stars are like dear little, sweet little... uh.
  and each lamb on the hill is asleep by its mother.
  and those feet on the ceiling are after a snack.
  and a closet, like you, is entitled to sneeze.
  and it's only a drill, dear, it's only a test.
  and that slap is a walrus adjusting its flipper.
  and the laugh in the laundry is just your Aunt Liz.
  and a hallway, like you, needs some evenings to grow.
  and fourteen is a thing you can hear from a clock.
  and that's only the, you know, the thingummy, uh.
  and the mop and the bucket are simply in love.
  and when you have a mortgage, you'll quite understand.
  and I'm owed, after this, a large glass of cab sav.
  and there's always your grandma's, if she'll let us stay.
  and if anyone asks, you heard nothing from me.
  and I'll just tuck you in and go off for a weep.
  and that knocking you hear is just both of my knees.
  and I'm begging you, hallway, I'm begging you, please.
  and so hush-a-bye, hush-a-bye, help us, amen.
  and I'm new at this, darling, so work with me, kid.
  and I'd like certain planks to recall I've a drill.
  and the drink that this grown-up has earned is a gin.
  and the ship is just fine, says your whimpering skipper.
  and I love you, my treasure, and also I quit.
  and there isn't a hall if you live on a boat.
  and between you and me, love, I haven't a clue.
  and the people who sold us this hallway, they knew.
  and the priest says he can't fit us in until noon.
  and there's carpet, I'm told, if you live on a yacht.
  and there's wine in the kitchen. I won't need a mug.
  and it's lucky you're here, or I'd probably cuss.
  and it's only the grown-up who's going to cry.
  and I beg you, my precious, to never ask why.

fillers.txt:
  [dear|love|pet|lamb]
  [darling|sweetheart|pumpkin|poppet|dumpling|treasure|angel|button]
  [sweet|dove|bunny|lambkin|precious]

narration.txt:
  It is ten past three, and the child has finally gone heavy on your shoulder.
  It took four stories, two cups of water and a lap of the kitchen, but the child is asleep.
  The child is asleep on your collarbone, holding a cracker.
  After two hours, the child's eyes have closed. Your left arm went to sleep some time ago.
  The child is asleep, one fist wound firmly into your hair.
  You step squarely on a building block, and scream with your eyebrows.
  You mouth the word "please" at the floor, and step.
  The child snuffles. You croon:
  You sway a little, and sing:
  One small ear twitches. You whisper:
  You sing into the top of a warm head:
  One small eyebrow goes up. You sing, quickly:
  The child stirs. You whisper, a little too brightly:
  The thumb comes out of the mouth. You croon:
  The child frowns in a thoughtful way. You hurry on:
  You sing, tenderly, through your teeth:
  An eyelid flickers. You sing for all you're worth:
  With a tear running into your ear, you croon:
  You open your mouth, and hope that there's a song in it:

aftermaths.txt:
  With a toddler in the house, this should not be a problem.

story.stet:
  It is steps to the crib, and the floor has something to say.
  crib [Enter: take a step]
  crib [Enter: lay the child down]
  You lower the child onto the mattress, and slide your arm out an inch at a time.
  Eyes shut, warm and perfectly safe, the child says:
  The child sighs, and sleeps soundly on.
