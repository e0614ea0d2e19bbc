LULLABY WITH FLOORBOARDS, No. 7

Week 1, Night 1
When the pipes are contented, they sometimes go WE,
and the dog is asleep, and so, too, is his flea.
Oh, rock-a-bye, sweetheart, the pipes have said HAVE,
and that faraway snore is your old Uncle Gav.
That's only the forecast. Tomorrow is YOUR,
and that's one of those noises we like to ignore.
It's the pipes, or a ghost, or the pipes. Who cares? OTHER,
and I'm thirty-six, darling, and I want my mother.
Is there anyone, pumpkin, who's never said SOCK,
and there's lots of nice houses for sale on this block.
WE HAVE YOUR OTHER SOCK.

Week 1, Night 2
It's that time of the year when the drains all go YOUR,
and the waves are all folding themselves on the shore.
Oh, rock-a-bye, pumpkin, the drains have said OTHER,
and the stars go to bed, dear, one after another.
That's only the drains, lamb, they often say SOCK,
and the shepherd is counting the last of his flock.
The drains went to night school, and there they learned IS,
and that's only a saucer, and saucers do whiz.
The drains have a crossword, and nine down is NOT,
and the chill in this corner's a new kind of hot.
Is there anyone, pumpkin, who's never said IN,
and I know that these stories are wearing quite thin.
That was just my last nerve, pet. It snapped and went THE,
and the reason is simple. The reason is... uh.
I didn't hear anything, least of all BIN,
and I'm fighting a floor, and the floor, dear, may win.
YOUR OTHER SOCK IS NOT IN THE BIN.

Week 1, Night 3
Oh, rock-a-bye, angel, the owls have said SWEEP,
and the meadow is fluffy with off-duty sheep.
Now hush, it's the owls, with their soft little US,
and the moon's going by like a slow, silver bus.
That's only the owls, dear, they often say OR,
and that rumble is Teddy, who's learning to snore.
The owls are from France, where "sweet dreams" is just WE,
and that draft has a hand, and it's patting my knee.
The owls have some friends, and the friends just said EAT,
and the floor's only ticklish, because of my feet.
Is there anyone, dumpling, who's never said YOUR,
and I don't understand how things work anymore.
The wheels on the bus, as we know, pet, go OTHER,
and I'm done with this house, dear. We're buying another.
I've been meaning to mention, my real name is SOCK,
and I'm humming, my sweet, from contentment, not shock.
SWEEP US OR WE EAT YOUR OTHER SOCK.

Week 1, Night 4
Oh, rock-a-bye, pumpkin, the moths have said MAY,
and the moon's washing up all the cups of the day.
That's only the moths, dear, they often say WE,
and the clover is rocking one fat little bee.
Sleep on, it's the moths softly sighing out KEEP,
and the kittens have all gone to bed in a heap.
It's still just the moths, lamb, they've learned to say YOUR,
and the lamp's only limping because it is sore.
The moths are from France, where "sweet dreams" is just OTHER,
and the dresser is only out seeing its mother.
That was just my last nerve, dear. It snapped and went SOCK,
and I'm fine, I just thought I would stand here and rock.
Oh, twinkle, oh, twinkle, that star is UNTIL,
and my stock of excuses is standing at nil.
The wheels on the bus, as we know, lamb, go JUNE,
and the priest says he can't fit us in until noon.
MAY WE KEEP YOUR OTHER SOCK UNTIL JUNE?

Week 1, Night 5
Now hush, it's the geese, with their soft little THE,
and you're drifting to dreamland, uh-huh, dear, uh-huh.
Oh, rock-a-bye, sweetheart, the geese have said RENT,
and the cat's on the cushion, all curled and content.
When the geese are contented, they sometimes go IS,
and the soda's asleep and has run out of fizz.
The geese have a play, and their one line is YOUR,
and it's only a sort of a comforting roar.
That's only my tummy, which tends to say OTHER,
and that isn't a ghost, it's a sheet and its brother.
It's still just the geese, dear, they've learned to say SOCK,
and that chair is a rocker, so, well, it would rock.
Oh, come on. I mean, hush. I mean, lullaby, AND,
and when you have a mortgage, you'll quite understand.
Oh, twinkle, oh, twinkle, that star is called A,
and I'm not, as a rule, dear, a person to pray.
Old MacDonald had geese, with an E, I, E, BUN,
and of further ideas, my dove, I have none.
THE RENT IS YOUR OTHER SOCK AND A BUN.

Week 1, Night 6
That's only the frogs, love, they often say YOUR,
and it's bedtime for apples, right down to the core.
Oh, the cows all say moo, and the frogs all say OTHER,
and the owl has stopped hooting and tucked in his brother.
The next verse, as you know, is called Little Bo SOCK,
and it's manners, my darling, that make the walls knock.
That's only the forecast. Tomorrow is DID,
and the teapot is only just lifting its lid.
Surprise! It's a party! The password is NOT,
and I'm sorry, my sweet, but that's all that I've got.
That was just my last nerve, love. It snapped and went LOVE,
and I'm open to any advice from above.
It's the frogs, or a ghost, or the frogs. Who cares? YOU,
and I hear that it's lovely this month in Peru.
YOUR OTHER SOCK DID NOT LOVE YOU.

Week 1, Night 7
What a nice, drowsy sound, when the trees murmur YOUR,
and that's only some moonlight laid out on the floor.
Lie still, little treasure, the trees just said OTHER,
and each lamb on the hill is asleep by its mother.
Oh, rock-a-bye, angel, the trees have said SOCK,
and the tugboats are nodding asleep at the dock.
It's a very rare bird called the Lesser Brown IS,
and the laugh in the laundry is just your Aunt Liz.
That's only the fridge, love, I've set it to BACK,
and those feet on the ceiling are after a snack.
That was just my last nerve, love. It snapped and went IN,
and the drink that this grown-up has earned is a gin.
La la, la la la, la la la, la la THE,
and I'm not going mad, little bunny. Nuh-uh.
It's the trees, or a ghost, or the trees. Who cares? DRAWER,
and tomorrow we're living, my lamb, at the store.
YOUR OTHER SOCK IS BACK IN THE DRAWER.

Week 2, Night 1
What a nice, drowsy sound, when the frogs murmur WE,
and the clover is rocking one fat little bee.
The frogs say good night, and their word for it's HID,
and the goat on the mountain has tucked in her kid.
The frogs sign their letters sincerely, love, YOUR,
and the table has always gone walking at four.
Oh, twinkle, oh, twinkle, that star is called SPARE,
and the next little verse will be more of a prayer.
The wheels on the bus, as we know, love, go KEY,
and I know about noises. I have a degree.
WE HID YOUR SPARE KEY.
