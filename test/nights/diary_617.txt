LULLABY WITH FLOORBOARDS, No. 617, Week 2, Night 1
Last night the floor said: YOUR SPARE REMOTE IS BACK AND WE ATE A BIT.

The child is asleep, one fist wound firmly into your hair.
It is 6 steps to the crib, and the floor has something to say.

|@|_|_|_|_|_|_| crib    [Enter: take a step]

You ease one foot forward.
A loose nail squeaks: WE
You sway a little, and sing:

    Lie still, little poppet, the moths just said WE,
    and the sparrows are snug in the crook of their tree.

|_|@|_|_|_|_|_| crib    [Enter: take a step]

You tiptoe through the glow of the night-light.
The floor creaks: HAVE
The child snuffles. You croon:

    It's the moths counting sheep, and the sheep all say HAVE,
    and the car's being lulled by its gentle sat nav.

|_|_|@|_|_|_|_| crib    [Enter: take a step]

You feint left, and step right.
The wood says: YOUR
The child frowns in a thoughtful way. You hurry on:

    The moths sign their letters sincerely, dear, YOUR,
    and that's one of those noises we like to ignore.

|_|_|_|@|_|_|_| crib    [Enter: take a step]

You try the very edge, along the wall.
The wood says: OTHER
One small eyebrow goes up. You sing, quickly:

    Oh, sing of the sandman, whose first name is OTHER,
    and the man in the portrait's been joined by his brother.

|_|_|_|_|@|_|_| crib    [Enter: take a step]

You lower one toe. One. Barely.
A board groans: BLUE
You sing, very sweetly, staring at nothing:

    All right, there's no moths. It was me. I said BLUE,
    and this floor has a date with a bucket of glue.

|_|_|_|_|_|@|_| crib    [Enter: take a step]

You mouth the word "please" at the floor, and step.
The hallway mutters: GLOVE
You sing, tenderly, through your teeth:

    I didn't hear anything, least of all GLOVE,
    and I'm making this up as I go, little love.

|_|_|_|_|_|_|@| crib    [Enter: lay the child down]

You lower the child onto the mattress, and slide your arm out an inch at a time.
Eyes shut, warm and perfectly safe, the child says:

    WE HAVE YOUR OTHER BLUE GLOVE.

The child sighs, and sleeps soundly on.
You knew it. You KNEW you had put it down right there.
