LULLABY WITH FLOORBOARDS, No. 617

Week 1, Night 1
The pipes say good night, and their word for it's WE,
and the clover is rocking one fat little bee.
Now hush, it's the pipes, with their soft little HAVE,
and the sheep are asleep, even naughty young Gav.
Oh, rock-a-bye, Rosie, the pipes have said YOUR,
and the waves are all folding themselves on the shore.
The pipes have gone bowling, and that was a SPARE,
and it's restful for tables to hang in midair.
The pipes want the channel changed. Hence, pet, REMOTE,
and the thing that just hugged me was only a coat.
The pipes never finish a sentence, just AND,
and the rug's crawling off, which is just as I planned.
Surprise! It's a party! The password is WE,
and if anyone's after a hallway, it's free.
That was just my last nerve, dear. It snapped and went LOVE,
and I offered a truce, and the floor kept the dove.
I have no more excuses. That's it, lamb. That's IT,
and the year after next, I am planning to sit.
WE HAVE YOUR SPARE REMOTE AND WE LOVE IT.

Week 1, Night 2
The drains say good night, and their word for it's YOUR,
and that's only some moonlight laid out on the floor.
It's the drains bedding down with a last, sleepy SPARE,
and the tortoise has nodded off next to the hare.
All over the world, pet, the drains sigh REMOTE,
and the moon's sailing by in her thin silver boat.
That's only the fridge, dear, I've set it to IS,
and the laugh in the laundry is just your Aunt Liz.
That's only my tummy, which tends to say NOT,
and it's all in a leaflet I'm sure that we've got.
Old MacDonald had drains, with an E, I, E, IN,
and I can't feel my face, so I hope it's a grin.
All right, there's no drains. It was me. I said THE,
and it's, well, it's a, sort of a, kind of a, uh.
That's only an earthquake. The small ones say SHED,
and I'm hanging, my Rosie, by one cozy thread.
YOUR SPARE REMOTE IS NOT IN THE SHED.

Week 1, Night 3
Oh, the cows all say moo, and the trees all say SWEEP,
and the meadow is fluffy with off-duty sheep.
It's that time of the year when the trees all go US,
and the lambs go to sleep without making a fuss.
Lie still, little Rosie, the trees just said OR,
and it's bedtime for apples, right down to the core.
It's how a French piglet says yes to you: WE,
and the bathtub has feet, so it's off to the sea.
When timber cools down, it lets out the word KEEP,
and that's only the stairs getting slightly more steep.
That was just my last nerve, lamb. It snapped and went YOUR,
and I don't understand how things work anymore.
The wheels on the bus, as we know, pet, go SPARE,
and the next little verse will be more of a prayer.
Yes, fine, it's the floor, and the floor said REMOTE,
and I move that we move, and the floor has no vote.
SWEEP US OR WE KEEP YOUR SPARE REMOTE.

Week 1, Night 4
Sleep on, it's the frogs softly sighing out MAY,
and the moon's washing up all the cups of the day.
Lie still, little Rosie, the frogs just said WE,
and there's nobody up but the moonlight and me.
That's only the frogs, lamb, they often say KEEP,
and the kittens have all gone to bed in a heap.
The frogs sign their letters sincerely, dear, YOUR,
and the table has always gone walking at four.
That's part of the song, where we all whisper SPARE,
and that's only the armchair, dear, growing some hair.
The frogs have a play, and their line is REMOTE,
and that's only the chimney, dear, clearing its throat.
That's only an earthquake. The small ones say ONE,
and of further ideas, my dove, I have none.
The wheels on the bus, as we know, pet, go MORE,
and tomorrow we're living, my lamb, at the store.
Oh, something, oh, something, oh, something, and NIGHT,
and I'm right, am I right? Yes, I'm right. I am right.
MAY WE KEEP YOUR SPARE REMOTE ONE MORE NIGHT?

Week 1, Night 5
It's the frogs counting sheep, and the sheep all say THE,
and the stars are like dear little, sweet little... uh.
What a nice, drowsy sound, when the frogs murmur NEW,
and the owl in the elm is just wondering who.
Oh, the cows all say moo, and the frogs all say RENT,
and the cat's on the cushion, all curled and content.
That's only the forecast. Tomorrow is IS,
and that shadow's not mine, so it's probably his.
That's part of the song, where we all whisper YOUR,
and that's one of those noises we like to ignore.
The frogs have some friends, and the friends just said SPARE,
and the dolls on the shelf are just having a stare.
Our chances of sleeping are growing REMOTE,
and I've rung about tile, and I'm getting a quote.
I didn't hear anything, least of all AND,
and I'd like to remind certain boards I can sand.
La la, la la la, la la la, la la A,
and I've seen a nice barn, and it's not far away.
That's only an earthquake. The small ones say BUN,
and it's taking my all, dear, to tiptoe, not run.
THE NEW RENT IS YOUR SPARE REMOTE AND A BUN.

Week 1, Night 6
It's that time of the year when the moths all go YOUR,
and the sheep have lain down and stopped keeping the score.
Lie still, little Rosie, the moths just said SPARE,
and there's nobody here but yourself and your bear.
That's only the fridge, love, it's set to REMOTE,
and that puddle is only the start of a moat.
That's part of the song, where we all whisper DID,
and the lamp glows unplugged, as it lives off the grid.
Old MacDonald had moths, with an E, I, E, NOT,
and there's carpet, I'm told, if you live on a yacht.
It's the moths, or a ghost, or the moths. Who cares? LOVE,
and I'm open to any advice from above.
The moths have a lawyer. The lawyer says YOU,
and the people who sold us this hallway, they knew.
YOUR SPARE REMOTE DID NOT LOVE YOU.

Week 1, Night 7
Lie still, little Rosie, the frogs just said YOUR,
and the mittens are cuddled in pairs in their drawer.
Oh, rock-a-bye, Rosie, the frogs have said SPARE,
and the moon is just combing her long silver hair.
It's the frogs bedding down with a drowsy REMOTE,
and the barn has gone quiet, yes, even the goat.
The frogs have a cousin whose nickname is IS,
and that's only a saucer, and saucers do whiz.
It's a sheep with a tickle, whose baa comes out BACK,
and that's only a smile, in the shape of a crack.
It's still just the frogs, lamb, they've learned to say AND,
and the faucets are thinking of starting a band.
Oh, twinkle, oh, twinkle, that star is called WE,
and if anyone asks, you heard nothing from me.
La la, la la la, la la la, la la ATE,
and I will not be drawn by a plank to debate.
The frogs have a lawyer. The lawyer says A,
and there's always your grandma's, if she'll let us stay.
Old MacDonald had frogs, with an E, I, E, BIT,
and I've come to the end of my very last wit.
YOUR SPARE REMOTE IS BACK AND WE ATE A BIT.
