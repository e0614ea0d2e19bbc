LULLABY WITH FLOORBOARDS, No. 12

Week 1, Night 1
What a nice, drowsy sound, when the owls murmur WE,
and the dog is asleep, and so, too, is his flea.
Lie still, little pumpkin, the owls just said HAVE,
and the car's being lulled by its gentle sat nav.
That's part of the song, where we all whisper YOUR,
and it's only a sort of a comforting roar.
If it isn't one thing, then it must be the OTHER,
and I'm done with this house, dear. We're buying another.
And so blah, blah, a pumpkin, and blah, a glass SLIPPER,
and I'm twitching because I am feeling so chipper.
WE HAVE YOUR OTHER SLIPPER.

Week 1, Night 2
Oh, rock-a-bye, poppet, the moths have said YOUR,
and that rumble is Teddy, who's learning to snore.
When the moths are contented, they sometimes go OTHER,
and the owl has stopped hooting and tucked in his brother.
It's that time of the year when the moths all go SLIPPER,
and the cat is asleep with her dream of a kipper.
When timber cools down, it lets out the word IS,
and the laugh in the laundry is just your Aunt Liz.
Old Hamlet is sleepy. To be, lamb, or NOT,
and I did know the reason, my love, but forgot.
Oh, twinkle, oh, twinkle, that star is called IN,
and our next little house will be made out of tin.
Oh, something, oh, something, oh, something, and THAT,
and I think I would like to go live with the cat.
I didn't hear anything, least of all DRAWER,
and this hallway and I are now, sweetly, at war.
YOUR OTHER SLIPPER IS NOT IN THAT DRAWER.

Week 1, Night 3
Oh, rock-a-bye, pumpkin, the trees have said MOP,
and the rain's going plip, and then, later on, plop.
It's that time of the year when the trees all go US,
and the moon's going by like a slow, silver bus.
Sleep on, it's the trees softly sighing out OR,
and it's bedtime for apples, right down to the core.
It's how a French piglet says yes to you: WE,
and that click was the lock trying on a new key.
That's only the forecast. Tomorrow is EAT,
and that shape in the corner is mostly a sheet.
That's only an earthquake. The small ones say YOUR,
and I used to have hobbies and friends, dear, before.
La la, la la la, la la la, la la OTHER,
and I'm fine. Never better. Oh, help me. Oh, brother.
That was just my last nerve, dear. It snapped and went SLIPPER,
and the ship is just fine, says your whimpering skipper.
MOP US OR WE EAT YOUR OTHER SLIPPER.

Week 1, Night 4
It's the pipes counting sheep, and the sheep all say WE,
and the moon's in her nightgown, afloat on the sea.
Now hush, it's the pipes, with their soft little LENT,
and the cat's on the cushion, all curled and content.
When the pipes are contented, they sometimes go YOUR,
and that's only some moonlight laid out on the floor.
The pipes have a form, and they're ticking off OTHER,
and that isn't a ghost, it's a sheet and its brother.
The pipes have some friends, and the friends just said SLIPPER,
and that slap is a walrus adjusting its flipper.
My grandmother sang this, and she, too, sang TO,
and that's only the wind, which has learned to say boo.
Surprise! It's a party! The password is THE,
and it's, well, it's a, sort of a, kind of a, uh.
All right, there's no pipes. It was me. I said MICE,
and I'm seeking, my sweetheart, some legal advice.
Oh, come on. I mean, hush. I mean, lovely, AGAIN,
and so hush-a-bye, hush-a-bye, help us, amen.
WE LENT YOUR OTHER SLIPPER TO THE MICE AGAIN.

Week 1, Night 5
It's the pipes counting sheep, and the sheep all say THE,
and the moon is as round as a big, sleepy... uh.
That's only the pipes, lamb, they often say RENT,
and the roses are yawning out sweet, sleepy scent.
Lie still, little sweetheart, the pipes just said IS,
and the bear's gone to bed in that cavern of his.
The pipes sign their letters sincerely, lamb, YOUR,
and the hall's the same length that it was, dear, before.
The pipes are in love, lamb. Significant OTHER,
and the man in the portrait's been joined by his brother.
I read in a study that pipes can say SLIPPER,
and the portrait of Grandpa is looking more chipper.
Old MacDonald had pipes, with an E, I, E, AND,
and as soon as it's morning, all wood will be banned.
Surprise! It's a party! The password is A,
and I'm not, as a rule, dear, a person to pray.
That was just my last nerve, dear. It snapped and went BUN,
and it's taking my all, dear, to tiptoe, not run.
THE RENT IS YOUR OTHER SLIPPER AND A BUN.

Week 1, Night 6
Now hush, it's the moths, with their soft little YOUR,
and the waves are all folding themselves on the shore.
What a nice, drowsy sound, when the moths murmur OTHER,
and each lamb on the hill is asleep by its mother.
It's a story, my poppet, about a glass SLIPPER,
and that smell in the vent is a wandering kipper.
When timber cools down, it lets out the word SAID,
and the vacuum just purrs when it's recently fed.
The wheels on the bus, as we know, love, go TO,
and I hear that it's lovely this month in Peru.
Old MacDonald had moths, with an E, I, E, SAY,
and there's always your grandma's, if she'll let us stay.
Say good night to my reason, my button. GOODBYE,
and I beg you, my precious, to never ask why.
YOUR OTHER SLIPPER SAID TO SAY GOODBYE.
