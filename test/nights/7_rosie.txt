LULLABY WITH FLOORBOARDS, No. 7

It took four stories, two cups of water and a lap of the kitchen, but the child is asleep.
It is 6 steps to the crib, and the floor has something to say.

|@|_|_|_|_|_|_| crib    [Enter: take a step]

You glide past the linen closet.
A loose nail squeaks: WE
You whisper, soft as flannel:

    Lie still, little Rosie, the geese just said WE,
    and the dog is asleep, and so, too, is his flea.

|_|@|_|_|_|_|_| crib    [Enter: take a step]

You step over a wooden giraffe.
A plank drawls: STILL
One small ear twitches. You whisper:

    It's the geese counting sheep, and the sheep all say STILL,
    and the sheep are all snoozing on top of the hill.

|_|_|@|_|_|_|_| crib    [Enter: take a step]

You take one enormous stride, to skip a few boards.
A board groans: HAVE
You buy a moment by humming, and then:

    It's the haves and the have-nots, and that was a HAVE,
    and the man in the mirror is probably Gav.

|_|_|_|@|_|_|_| crib    [Enter: take a step]

You wait a full minute, and step when the floor least expects it.
The hallway mutters: YOUR
You sing, through a fixed smile:

    That's only the fridge, lamb, I've set it to YOUR,
    and the table has always gone walking at four.

|_|_|_|_|@|_|_| crib    [Enter: take a step]

You step with the calm of someone who has nothing left.
The wood says: OTHER
You open your mouth, and hope that there's a song in it:

    If it isn't one thing, then it must be the OTHER,
    and I'm thirty-six, Rosie, and I want my mother.

|_|_|_|_|_|@|_| crib    [Enter: take a step]

You promise the floor a coat of wax, and step.
The hallway mutters: REMOTE
An eyelid flickers. You sing for all you're worth:

    Our chances of sleeping are growing REMOTE,
    and I've rung about tile, and I'm getting a quote.

|_|_|_|_|_|_|@| crib    [Enter: lay the child down]

You lower the child onto the mattress, and slide your arm out an inch at a time.
Eyes shut, warm and perfectly safe, the child says:

    WE STILL HAVE YOUR OTHER REMOTE.

Rosie sighs, and sleeps soundly on.
Somewhere under the hall, something is moved to a better hiding place.
