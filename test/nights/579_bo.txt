LULLABY WITH FLOORBOARDS, No. 579

After two hours, the child's eyes have closed. Your left arm went to sleep some time ago.
It is 5 steps to the crib, and the floor has something to say.

|@|_|_|_|_|_| crib    [Enter: take a step]

You glide past the linen closet.
A board groans: WE
The child snuffles. You croon:

    Oh, the cows all say moo, and the geese all say WE,
    and it's all just as normal as normal can be.

|_|@|_|_|_|_| crib    [Enter: take a step]

You ease one foot forward.
A plank drawls: HAVE
Without missing a beat, you murmur:

    What a nice, drowsy sound, when the geese murmur HAVE,
    and the car's being lulled by its gentle sat nav.

|_|_|@|_|_|_| crib    [Enter: take a step]

You feint left, and step right.
A loose nail squeaks: YOUR
The thumb comes out of the mouth. You croon:

    I read in a study that geese can say YOUR,
    and the eyes in the paneling? That's the decor.

|_|_|_|@|_|_| crib    [Enter: take a step]

You shut your eyes, so that the floor can't see you.
The floor creaks: NICE
You sing, tenderly, through your teeth:

    I swear on the mortgage, the geese just said NICE,
    and it's something with physics, and that must suffice.

|_|_|_|_|@|_| crib    [Enter: take a step]

You promise the floor a coat of wax, and step.
A board groans: SPOON
You sing, very sweetly, staring at nothing:

    There's no sound, there's no hallway, there isn't a SPOON,
    and I haven't sat down since the middle of June.

|_|_|_|_|_|@| crib    [Enter: lay the child down]

You lower the child onto the mattress, and slide your arm out an inch at a time.
Eyes shut, warm and perfectly safe, the child says:

    WE HAVE YOUR NICE SPOON.

Bo sighs, and sleeps soundly on.
You knew it. You KNEW you had put it down right there.
