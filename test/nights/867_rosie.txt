LULLABY WITH FLOORBOARDS, No. 867

It is ten past three, and the child has finally gone heavy on your shoulder.
It is 7 steps to the crib, and the floor has something to say.

|@|_|_|_|_|_|_|_| crib    [Enter: take a step]

You tiptoe through the glow of the night-light.
The hallway mutters: WE
You sing into the top of a warm head:

    It's the geese counting sheep, and the sheep all say WE,
    and there's nobody up but the moonlight and me.

|_|@|_|_|_|_|_|_| crib    [Enter: take a step]

You pick a board that has never given you any trouble.
A loose nail squeaks: STILL
One small ear twitches. You whisper:

    Lie still, little Rosie, the geese just said STILL,
    and the moon's put her elbows up onto the sill.

|_|_|@|_|_|_|_|_| crib    [Enter: take a step]

You try the very edge, along the wall.
The wood says: HAVE
You buy a moment by humming, and then:

    It's the haves and the have-nots, and that was a HAVE,
    and that tentacle's only come up through the lav.

|_|_|_|@|_|_|_|_| crib    [Enter: take a step]

You take one enormous stride, to skip a few boards.
A loose nail squeaks: YOUR
You sing, through a fixed smile:

    The geese have some friends, and the friends just said YOUR,
    and the lamp's only limping because it is sore.

|_|_|_|_|@|_|_|_| crib    [Enter: take a step]

You lower one toe. One. Barely.
A plank drawls: OTHER
An eyelid flickers. You sing for all you're worth:

    If it isn't one thing, then it must be the OTHER,
    and I'm done with this house, dear. We're buying another.

|_|_|_|_|_|@|_|_| crib    [Enter: take a step]

You step with the calm of someone who has nothing left.
The wood says: NEW
In the coziest whisper ever to crack down the middle:

    That was just my last nerve, dear. It snapped and went NEW,
    and tomorrow, my Rosie, we're going to sue.

|_|_|_|_|_|_|@|_| crib    [Enter: take a step]

You promise the floor a coat of wax, and step.
A plank drawls: SLIPPER
You open your mouth, and hope that there's a song in it:

    And so blah, blah, a pumpkin, and blah, a glass SLIPPER,
    and the ship is just fine, says your whimpering skipper.

|_|_|_|_|_|_|_|@| crib    [Enter: lay the child down]

You lower the child onto the mattress, and slide your arm out an inch at a time.
Eyes shut, warm and perfectly safe, the child says:

    WE STILL HAVE YOUR OTHER NEW SLIPPER.

Rosie sighs, and sleeps soundly on.
You knew it. You KNEW you had put it down right there.
