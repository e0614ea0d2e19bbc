LULLABY WITH FLOORBOARDS, No. 94

After two hours, the child's eyes have closed. Your left arm went to sleep some time ago.
It is 9 steps to the crib, and the floor has something to say.

|@|_|_|_|_|_|_|_|_|_| crib    [Enter: take a step]

You pick a board that has never given you any trouble.
The floor creaks: PLEASE
You sway a little, and sing:

    Now hush, it's the drains, with their soft little PLEASE,
    and the hive is all humming with slumbering bees.

|_|@|_|_|_|_|_|_|_|_| crib    [Enter: take a step]

You step over a wooden giraffe.
A loose nail squeaks: SLOP
The child snuffles. You croon:

    Lie still, little angel, the drains just said SLOP,
    and the bunny is down to his very last hop.

|_|_|@|_|_|_|_|_|_|_| crib    [Enter: take a step]

You ease one foot forward.
The floor creaks: A
One small ear twitches. You whisper:

    Oh, the cows all say moo, and the drains all say A,
    and the horses are snoring, knee deep in the hay.

|_|_|_|@|_|_|_|_|_|_| crib    [Enter: take a step]

You take one enormous stride, to skip a few boards.
The hallway mutters: BIT
The child stirs. You whisper, a little too brightly:

    The drains have some friends, and the friends just said BIT,
    and that one was quite clear, I am bound to admit.

|_|_|_|_|@|_|_|_|_|_| crib    [Enter: take a step]

You hold your breath, in order to weigh less.
The hallway mutters: MORE
The child frowns in a thoughtful way. You hurry on:

    When timber cools down, it lets out the word MORE,
    and the table has always gone walking at four.

|_|_|_|_|_|@|_|_|_|_| crib    [Enter: take a step]

You try the very edge, along the wall.
A loose nail squeaks: CHEESE
One small eyebrow goes up. You sing, quickly:

    The drains have a crossword, and nine down is CHEESE,
    and a closet, like you, is entitled to sneeze.

|_|_|_|_|_|_|@|_|_|_| crib    [Enter: take a step]

You shut your eyes, so that the floor can't see you.
The floor creaks: BY
You sing, very sweetly, staring at nothing:

    Oh, come on. I mean, hush. I mean, lullaby, BY,
    and that stuff at the start, little lamb, was a lie.

|_|_|_|_|_|_|_|@|_|_| crib    [Enter: take a step]

You lower one toe. One. Barely.
A loose nail squeaks: THE
You open your mouth, and hope that there's a song in it:

    Old MacDonald had drains, with an E, I, E, THE,
    and the reason is simple. The reason is... uh.

|_|_|_|_|_|_|_|_|@|_| crib    [Enter: take a step]

You mouth the word "please" at the floor, and step.
A loose nail squeaks: DOOR
In the coziest whisper ever to crack down the middle:

    I'm dreaming, that's all, and I must have dreamed DOOR,
    and this hallway and I are now, sweetly, at war.

|_|_|_|_|_|_|_|_|_|@| crib    [Enter: lay the child down]

You lower the child onto the mattress, and slide your arm out an inch at a time.
Eyes shut, warm and perfectly safe, the child says:

    PLEASE SLOP A BIT MORE CHEESE BY THE DOOR.

The child sighs, and sleeps soundly on.
With a toddler in the house, this should not be a problem.
