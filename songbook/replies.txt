# The second line of each couplet. A reply has to make sense after any excuse, and it's sung when its
# last word rhymes with the creak. Each paragraph holds one family of rhymes.txt.

# All is well, and everything is asleep.
cozy:
  and the duck is too sleepy to manage a quack.
  and the trains are asleep, nose to tail, on the track.

  and there's nobody here but yourself and your bear.
  and the moon is just combing her long silver hair.
  and the tortoise has nodded off next to the hare.

  and the sandman is coming with buckets of sand.
  and the dark is a quilt that's pulled over the land.

  and the sailor's asleep at the top of the mast.
  and the clouds in their slippers are tiptoeing past.

  and the boots are asleep in a row on the mat.
  and the attic is rocking one small, sleepy bat.

  and the snail has come home and is latching the gate.
  and the crumbs are all cuddled up close on the plate.

  and that faraway snore is your old Uncle Gav.
  and that's only the tank filling up in the lav.
  and the car's being lulled by its gentle sat nav.
  and the sheep are asleep, even naughty young Gav.

  and the horses are snoring, knee deep in the hay.
  and the moon's washing up all the cups of the day.
  and the boats are all bobbing asleep in the bay.

  and the ducklings are washed and the bunnies are fed.
  and there's nothing but dreams for your warm little head.
  and the butter is softly asleep on the bread.

  and the moon's in her nightgown, afloat on the sea.
  and the sparrows are snug in the crook of their tree.
  and the clover is rocking one fat little bee.
  and there's nobody up but the moonlight and me.
  and it's all just as normal as normal can be.
  and the dog is asleep, and so, too, is his flea.

  and the meadow is fluffy with off-duty sheep.
  and the kittens have all gone to bed in a heap.

  and the lamps are all drowsing the length of the street.
  and the field mice are curled in their hammocks of wheat.

  and the curtains are having a waltz with the breeze.
  and the wind's reading stories to all of the trees.
  and the hive is all humming with slumbering bees.

  and the chicks are tucked under the warm, sleepy hen.
  and the foxes are all in a pile in their den.

  and the roses are yawning out sweet, sleepy scent.
  and the cat's on the cushion, all curled and content.

  and the wren has pulled up all the sides of her nest.
  and the sun's in pajamas, way off in the west.
  and the hedgehog is snug in his warm winter vest.

  and the pantry is dreaming of sugar and spice.
  and the penguins are tucked into blankets of ice.
  and the cheese has been kissed and tucked in by the mice.

  and the goat on the mountain has tucked in her kid.
  and the ocean is rocking a small, sleepy squid.
  and the mole has turned in, as his grandfather did.

  and the sheep are all snoozing on top of the hill.
  and the moon's put her elbows up onto the sill.
  and the miller has blown out the lamp at the mill.

  and your blanket is tucked right up under your chin.
  and the cookies are sleeping in rows in their tin.

  and the stars are all sipping warm milk from the Dipper.
  and the cat is asleep with her dream of a kipper.

  and the stars are all out, and the night-light is lit.
  and the spiders have all settled down now to knit.

  and the glowworms are turning down each little light.
  and the buds in the garden are buttoned up tight.

  and the bear's gone to bed in that cavern of his.
  and the soda's asleep and has run out of fizz.

  and the night-light is wearing its buttery glow.
  and the rabbits are sleeping, all ears, in a row.
  and the river is sleepy and taking it slow.

  and the moon's sailing by in her thin silver boat.
  and the barn has gone quiet, yes, even the goat.

  and the shepherd is counting the last of his flock.
  and the tugboats are nodding asleep at the dock.

  and the doves in the rafters have one final coo.
  and the daisies are drinking their nightcap of dew.
  and the lions are all fast asleep at the zoo.
  and the cow is too drowsy to finish her moo.
  and the owl in the elm is just wondering who.

  and the cow's coming home from her jump on the moon.
  and there's somebody snoring inside a cocoon.

  and the bunny is down to his very last hop.
  and the baker has put out the lights in his shop.
  and the rain's going plip, and then, later on, plop.

  and that's only a coat coming in through the door.
  and the waves are all folding themselves on the shore.
  and that rumble is Teddy, who's learning to snore.
  and that's only some moonlight laid out on the floor.
  and the mittens are cuddled in pairs in their drawer.
  and it's bedtime for apples, right down to the core.
  and the sheep have lain down and stopped keeping the score.

  and the fern has dozed off in its little brown pot.
  and the puppy's asleep in his favorite spot.
  and the ponies of dreamland are starting to trot.

  and the teapot is snoring a bit through its spout.
  and the stream is just tucking in each little trout.

  and you're rolled in your blanket as snug as a bug.
  and the night is just giving the chimney a hug.

  and the moon is as round as a big, sleepy... uh.
  and it's lovely and warm in your blanket, now, huh?
  and you're drifting to dreamland, uh-huh, dear, uh-huh.
  and the stars are like dear little, sweet little... uh.

  and the hills have pulled covers up over the sun.
  and the dishes are dry and the day is all done.

  and the moon's going by like a slow, silver bus.
  and the lambs go to sleep without making a fuss.

  and each lamb on the hill is asleep by its mother.
  and the owl has stopped hooting and tucked in his brother.
  and the stars go to bed, dear, one after another.
  and the spoons are all spooning, one next to another.

  and the stars are all nodding their heads up above.
  and the night is as soft as the down on a dove.

  and the moon is a cookie, half dunked in the sky.
  and the blackbirds are all fast asleep in their pie.

# Other things have begun to happen, and they need explaining too.
strained:
  and that's only a smile, in the shape of a crack.
  and the plates are just changing their seats on the rack.
  and those feet on the ceiling are after a snack.

  and I'm certain we've always had that extra stair.
  and the dolls on the shelf are just having a stare.
  and it's only the house letting out some old air.
  and that's only the armchair, dear, growing some hair.
  and it's restful for tables to hang in midair.

  and that's only a glove, with, I hope, dear, no hand.
  and the rug's crawling off, which is just as I planned.
  and it's heat, little dumpling, that makes words expand.
  and the faucets are thinking of starting a band.

  and it's only an echo from sometime long past.
  and a hallway at night always looks a bit vast.

  and that thump was the cat, or at least it's a cat.
  and the hat stand is only just tipping its hat.
  and the walls like to lean in at night for a chat.
  and the thing that just winked is the new welcome mat.
  and it's not what I'd call, strictly speaking, a rat.
  and my shadow's gone on, but they sometimes do that.
  and the tongs and the poker are having a spat.

  and the clocks are all stopping because it's so late.
  and it's good for a painting to slowly rotate.

  and that's only a sponge on its way to the lav.
  and the man in the mirror is probably Gav.
  and that tentacle's only come up through the lav.

  and the pictures look better hung that other way.
  and that's only the laundry, out running away.
  and the ceiling's designed, little button, to sway.
  and the brooms in the closet are doing ballet.

  and that's only the rake walking home to the shed.
  and let's think about something like bunnies instead.
  and it's perfectly normal, or so I have read.
  and that statue has always been turning its head.
  and the toaster's out prowling, but only for bread.
  and that's only the quilt climbing back into bed.
  and the vacuum just purrs when it's recently fed.

  and that click was the lock trying on a new key.
  and that draft has a hand, and it's patting my knee.
  and the chairs moved themselves, so we got that for free.
  and the coats are all nodding because they agree.
  and whoever that is, they are making the tea.
  and that's only the sideboard recalling its tree.
  and the bathtub has feet, so it's off to the sea.

  and a carpet, my love, is expected to creep.
  and it's probably talking, poor thing, in its sleep.
  and that's only the stairs getting slightly more steep.

  and that shape in the corner is mostly a sheet.
  and the floor's only ticklish, because of my feet.
  and it's something, I gather, to do with the heat.

  and a closet, like you, is entitled to sneeze.
  and old houses get asthma, and that was a wheeze.

  and a ceiling will ripple a bit now and then.
  and we've passed the same lamp, for a treat, once again.
  and that egg on the stairs must imply there's a hen.
  and the coats only look like a line of tall men.
  and the couch is just taking a rug to its den.
  and the walls will stop humming. They haven't said when.

  and that's only warm air telling jokes in the vent.
  and I'm sure that it's kindly, whatever it meant.
  and we did have a doorway. I'll ask where it went.

  and whoever just coughed is most likely a guest.
  and the shirts on the landing are just getting dressed.
  and it's only a drill, dear, it's only a test.
  and the hall has turned round, as it likes to face west.
  and the socks on the ceiling are building a nest.

  and that's only some large and articulate mice.
  and it isn't a pattern unless it comes twice.
  and a house that takes interest in people is nice.
  and it's homey when banisters glitter with ice.
  and that rattle is only the beams playing dice.
  and the chanting downstairs is just how one cooks rice.

  and the teapot is only just lifting its lid.
  and the bookcase was always right there. It just slid.
  and the ink on the stairs doesn't prove there's a squid.
  and the wardrobe's not gone, it just saw me and hid.
  and the gentleman under the stairs is just Sid.
  and that screech was the ottoman doing a skid.
  and the lamp glows unplugged, as it lives off the grid.
  and that coat with its arm up is placing a bid.

  and it's good for the skin, this mysterious chill.
  and the voice in the vent is a plumber named Phil.
  and it's dull to have curtains that always hang still.

  and it's only the grain that resembles a grin.
  and a moth in the attic is on violin.
  and the knocking is only the night coming in.

  and that slithering sound is a coat and its zipper.
  and that slap is a walrus adjusting its flipper.
  and that smell in the vent is a wandering kipper.
  and that snip in the hedge is a self-employed clipper.
  and those coins from the ceiling? The house is a tipper.
  and that foghorn is only the bathtub's new skipper.
  and the portrait of Grandpa is looking more chipper.

  and all hallways breathe in and breathe out just a bit.
  and that's only a chair finding somewhere to sit.
  and that one was quite clear, I am bound to admit.

  and the doorknobs are turning to be more polite.
  and that sheet drifting by is a sort of a kite.

  and the laugh in the laundry is just your Aunt Liz.
  and it's fun when the light bulbs all flicker and fizz.
  and that's only a saucer, and saucers do whiz.
  and that shadow's not mine, so it's probably his.

  and there's no one at all living down there below.
  and a hallway, like you, needs some evenings to grow.
  and it's only the baseboard that's saying hello.

  and it's natural, sweetheart, for slippers to float.
  and that's only the chimney, dear, clearing its throat.
  and that scarf with a face is most likely a stoat.
  and the chairs in that circle are taking a vote.
  and the thing that just hugged me was only a coat.
  and those words on the wall are just something it wrote.

  and it's manners, my darling, that make the walls knock.
  and fourteen is a thing you can hear from a clock.
  and that chair is a rocker, so, well, it would rock.
  and that's only the key going round in the lock.
  and the cuckoo's just having a break from its clock.
  and that lady in white is a hovering frock.
  and the pillows fly south every year in a flock.

  and the portraits have turned to get more of the view.
  and that's only the wind, which has learned to say boo.
  and it's all in a book, so it has to be true.
  and those footsteps are mine, and the other ones too.
  and the wallpaper's peeling to air out its glue.
  and that's only a cough from the chap up the flue.
  and all decent old wallpaper oozes some goo.

  and the thing in the attic's a sort of raccoon.
  and that face at the window's a passing balloon.
  and that moan is the neighbor, who plays the bassoon.
  and that's only the landing's own personal moon.
  and the rain in the closet's a minor monsoon.
  and the curtains are prone, at their age, to a swoon.

  and that thin, hairy stranger is only the mop.
  and the stairs have just grown a spare stair at the top.

  and the hall's the same length that it was, dear, before.
  and that's one of those noises we like to ignore.
  and the table has always gone walking at four.
  and the lamp's only limping because it is sore.
  and the eyes in the paneling? That's the decor.
  and it's only a sort of a comforting roar.

  and that isn't an eye in the wood, it's a knot.
  and I did know the reason, my love, but forgot.
  and the chill in this corner's a new kind of hot.
  and it's all in a leaflet I'm sure that we've got.

  and it's only the furniture milling about.
  and there's something quite chatty that lives in the grout.

  and it's normal to notice a pulse in a rug.
  and the radio often plays on with no plug.
  and that lurch was the staircase attempting a shrug.
  and the walls leaning in are just after a hug.
  and that voice like a bishop is only a slug.
  and the thing with the antlers is likely a bug.

  and that's only the, you know, the thingummy, uh.
  and the clock's running backward. Well, look at that. Huh.
  and a wardrobe is meant to have fingers, dear. Duh.

  and when shadows wave back, it's a part of the fun.
  and the lady who walks through the wall is a nun.

  and the thing in the crawl space is friendly. It's Gus.
  and a house with opinions is really a plus.

  and that isn't a ghost, it's a sheet and its brother.
  and the dresser is only out seeing its mother.
  and if that one won't do, I can think of another.
  and the door's had a door, and is now a proud mother.
  and the man in the portrait's been joined by his brother.

  and that wave from the shelf was just one friendly glove.
  and the sofa is only rehearsing its shove.
  and that's only some bowling, one story above.
  and that thing with eight legs is a rare sort of dove.
  and the mop and the bucket are simply in love.
  and that wall's a bit new, but it moves with a shove.
  and it isn't a moan, just a cousin thereof.
  and the butler we haven't got just called me guv.

  and the keyhole has something, that's all, in its eye.
  and a wall, now and then, likes to let out a sigh.

# The parent has given up on the house, but not on the tune.
threadbare:
  and I know a fun game, and the game is called Pack.
  and the man who inspected this house was a quack.
  and I'd settle, my pet, for a dirt-bottomed shack.

  and there's nobody, nobody, nobody there.
  and it's three in the morning, and this isn't fair.
  and the next little verse will be more of a prayer.

  and when you have a mortgage, you'll quite understand.
  and as soon as it's morning, all wood will be banned.
  and I'd like to remind certain boards I can sand.
  and it's fine, and it's lovely, and everything's grand.

  and it's really quite hard to make rhymes up this fast.
  and my face, when it's resting, just does look aghast.

  and I've run out of reasons, my lamb, and that's that.
  and I miss the old days when a floor just lay flat.
  and I think I would like to go live with the cat.
  and I'm pricing a cave. We can share with the bat.
  and the agent and I will be having a chat.

  and we're moving, my pumpkin, to some other state.
  and I'm great, little bunny. I'm doing just great.
  and I will not be drawn by a plank to debate.

  and there's nothing that rhymes with that word except "lav."
  and I'm owed, after this, a large glass of cab sav.

  and that's how, in one hallway, a parent goes gray.
  and it's fine, it's okay, it's okay, it's okay.
  and I'm not, as a rule, dear, a person to pray.
  and there's always your grandma's, if she'll let us stay.
  and I've seen a nice barn, and it's not far away.

  and that's joy on my face, though it looks just like dread.
  and tomorrow we're all moving into the shed.
  and my nerves, little poppet, are down to one thread.
  and I once had a thought, and it lived in my head.
  and I could have bought llamas, my darling, instead.

  and I know about noises. I have a degree.
  and I've not been to sleep since last Tuesday at three.
  and the house, I now notice, had no guarantee.
  and if anyone asks, you heard nothing from me.
  and we're changing our names and we're going to sea.
  and if anyone's after a hallway, it's free.

  and I see now, my dove, why the house was so cheap.
  and I'll just tuck you in and go off for a weep.
  and I'd trade the whole building for one hour of sleep.

  and I hope, for this house, that I kept the receipt.
  and it's not giving up, it's a cozy retreat.
  and I'm losing a quarrel with lumber, my sweet.

  and that knocking you hear is just both of my knees.
  and I hear that they're hiring, my love, overseas.
  and I'm begging you, hallway, I'm begging you, please.

  and I'm shutting my eyes and I'm counting to ten.
  and so hush-a-bye, hush-a-bye, help us, amen.
  and I'm calling some large and professional men.
  and I'm calm, I am still, I am horribly Zen.

  and how nice it would be, love, to live in a tent.
  and the next floor we have will be solid cement.
  and I'm starting to see why some people just rent.

  and the word is "historic," my sweet, not "possessed."
  and this twitch in my eye means I'm getting my rest.
  and I want it on record I'm doing my best.

  and I did, at the time, think, "Well, what a good price."
  and I'm seeking, my sweetheart, some legal advice.
  and it's something with physics, and that must suffice.

  and the house is for sale, and I'll take any bid.
  and I'm thinking of starting again in Madrid.
  and I'm new at this, darling, so work with me, kid.
  and they said, "Get a survey." I don't think we did.

  and I'd like certain planks to recall I've a drill.
  and whoever is talking can help with the bill.
  and my stock of excuses is standing at nil.

  and I know that these stories are wearing quite thin.
  and I'm fighting a floor, and the floor, dear, may win.
  and the drink that this grown-up has earned is a gin.
  and I can't feel my face, so I hope it's a grin.
  and our next little house will be made out of tin.

  and I'm twitching because I am feeling so chipper.
  and the ship is just fine, says your whimpering skipper.
  and I'm coming apart like a dollar-store zipper.
  and I've now got the poise and the brains of a kipper.

  and I love you, my treasure, and also I quit.
  and I've come to the end of my very last wit.
  and I'm lying, my angel, but only a bit.
  and the year after next, I am planning to sit.
  and I'm serving this floor, in the morning, a writ.

  and it's fashion, my love, that has turned my hair white.
  and a floor cannot really do things out of spite.
  and I'm right, am I right? Yes, I'm right. I am right.

  and I wasn't aware there would be, dear, a quiz.
  and if somebody's down there, the house can be his.
  and it's only the damp that has made my hair frizz.

  and the truth is, my darling, I simply don't know.
  and I'm packing the car, and at sunrise we go.
  and to that I say lullaby, lullaby, no.

  and I'm writing this hallway a very stiff note.
  and the answer, I've just now decided, is: goat.
  and there isn't a hall if you live on a boat.
  and I've rung about tile, and I'm getting a quote.
  and I move that we move, and the floor has no vote.

  and I'm humming, my sweet, from contentment, not shock.
  and there's lots of nice houses for sale on this block.
  and I'm fine, I just thought I would stand here and rock.
  and we're leaving at dawn, with the key in the lock.

  and between you and me, love, I haven't a clue.
  and I hear that it's lovely this month in Peru.
  and the people who sold us this hallway, they knew.
  and tomorrow, my lambkin, we're going to sue.
  and this floor has a date with a bucket of glue.

  and I haven't sat down since the middle of June.
  and I'm weeping because it's a beautiful tune.
  and the priest says he can't fit us in until noon.
  and my wits have gone off in a hot-air balloon.
  and I'm told that there aren't any floors on the moon.

  and I'm asking the building politely to stop.
  and if anyone's got a nice tent, I will swap.
  and a floorboard is hard to explain to a cop.

  and we're moving at dawn to a nice concrete floor.
  and I don't understand how things work anymore.
  and tomorrow we're living, my lamb, at the store.
  and this hallway and I are now, sweetly, at war.
  and I used to have hobbies and friends, dear, before.

  and I'm sorry, my sweet, but that's all that I've got.
  and I'm holding the tune, though I'm losing the plot.
  and there's carpet, I'm told, if you live on a yacht.

  and this whisper, my love, is a very small shout.
  and it's all fully normal beyond any doubt.

  and I don't see why lumber should sound quite so smug.
  and there's wine in the kitchen. I won't need a mug.
  and I'll answer all questions from here with a shrug.
  and I'm buying the thickest available rug.
  and I'm fine, but I wouldn't say no to a hug.

  and the reason is simple. The reason is... uh.
  and it's, well, it's a, sort of a, kind of a, uh.
  and I'm not going mad, little bunny. Nuh-uh.

  and it's taking my all, dear, to tiptoe, not run.
  and of further ideas, my dove, I have none.
  and I think, on the whole, that the hallway has won.
  and the books all agree that these years are such fun.

  and it's lucky you're here, or I'd probably cuss.
  and at six in the morning, my love, there's a bus.
  and that's something the bank and myself will discuss.
  and the listing said "character," like it's a plus.

  and I'm thirty-six, darling, and I want my mother.
  and I'm done with this house, dear. We're buying another.
  and I'm fine. Never better. Oh, help me. Oh, brother.

  and I'm making this up as I go, little love.
  and I'm open to any advice from above.
  and it's mice, or it's ghosts, or it's all the above.
  and we'll sleep in the car, dear, if push comes to shove.
  and I offered a truce, and the floor kept the dove.
  and I blame it on sleep, or the absence thereof.

  and it's only the grown-up who's going to cry.
  and I beg you, my precious, to never ask why.
  and that stuff at the start, little lamb, was a lie.
