LULLABY WITH FLOORBOARDS, No. 7, Week 1, Night 1

After two hours, the child's eyes have closed. Your left arm went to sleep some time ago.
It is 6 steps to the crib, and the floor has something to say.

|@|_|_|_|_|_|_| crib    [Enter: take a step]

You step over a wooden giraffe.
A loose nail squeaks: WE
You sing into the top of a warm head:

    Lie still, little angel, the geese just said WE,
    and the dog is asleep, and so, too, is his flea.

|_|@|_|_|_|_|_| crib    [Enter: take a step]

You ease one foot forward.
A board groans: STILL
You sway a little, and sing:

    It's the geese counting sheep, and the sheep all say STILL,
    and the sheep are all snoozing on top of the hill.

|_|_|@|_|_|_|_| crib    [Enter: take a step]

You slide a foot along without lifting it.
The floor creaks: HAVE
One small eyebrow goes up. You sing, quickly:

    It's the haves and the have-nots, and that was a HAVE,
    and the man in the mirror is probably Gav.

|_|_|_|@|_|_|_| crib    [Enter: take a step]

You pass the linen closet, which you thought you had passed.
A board groans: YOUR
The child frowns in a thoughtful way. You hurry on:

    That's only the fridge, lamb, I've set it to YOUR,
    and the table has always gone walking at four.

|_|_|_|_|@|_|_| crib    [Enter: take a step]

You go forward on your knees.
The hallway mutters: SPARE
With a tear running into your ear, you croon:

    Yes, fine, it's the floor, and the floor has said SPARE,
    and it's three in the morning, and this isn't fair.

|_|_|_|_|_|@|_| crib    [Enter: take a step]

You promise the floor a coat of wax, and step.
A loose nail squeaks: LID
You open your mouth, and hope that there's a song in it:

    I didn't hear anything, least of all LID,
    and the house is for sale, and I'll take any bid.

|_|_|_|_|_|_|@| crib    [Enter: lay the child down]

You lower the child onto the mattress, and slide your arm out an inch at a time.
Eyes shut, warm and perfectly safe, the child says:

    WE STILL HAVE YOUR SPARE LID.

The child sighs, and sleeps soundly on.
You knew it. You KNEW you had put it down right there.
