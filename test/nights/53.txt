LULLABY WITH FLOORBOARDS, No. 53

It took four stories, two cups of water and a lap of the kitchen, but the child is asleep.
It is 7 steps to the crib, and the floor has something to say.

|@|_|_|_|_|_|_|_| crib    [Enter: take a step]

You pick a board that has never given you any trouble.
The wood says: WE
The child snuffles. You croon:

    Now hush, it's the trees, with their soft little WE,
    and the sparrows are snug in the crook of their tree.

|_|@|_|_|_|_|_|_| crib    [Enter: take a step]

You step where the runner is thickest.
The floor creaks: WILL
You sway a little, and sing:

    That's only the trees, love, they often say WILL,
    and the miller has blown out the lamp at the mill.

|_|_|@|_|_|_|_|_| crib    [Enter: take a step]

You take one enormous stride, to skip a few boards.
A plank drawls: KEEP
The child frowns in a thoughtful way. You hurry on:

    The trees went to night school, and there they learned KEEP,
    and it's probably talking, poor thing, in its sleep.

|_|_|_|@|_|_|_|_| crib    [Enter: take a step]

You wait a full minute, and step when the floor least expects it.
The wood says: YOUR
One small eyebrow goes up. You sing, quickly:

    That's part of the song, where we all whisper YOUR,
    and the eyes in the paneling? That's the decor.

|_|_|_|_|@|_|_|_| crib    [Enter: take a step]

You step with the calm of someone who has nothing left.
The hallway mutters: OTHER
An eyelid flickers. You sing for all you're worth:

    I've been meaning to mention, my real name is OTHER,
    and I'm fine. Never better. Oh, help me. Oh, brother.

|_|_|_|_|_|@|_|_| crib    [Enter: take a step]

You mouth the word "please" at the floor, and step.
A plank drawls: RED
You sing, tenderly, through your teeth:

    Old MacDonald had trees, with an E, I, E, RED,
    and my nerves, little poppet, are down to one thread.

|_|_|_|_|_|_|@|_| crib    [Enter: take a step]

You lower one toe. One. Barely.
The hallway mutters: SOCK
In the coziest whisper ever to crack down the middle:

    It's a puppet. Hello! I'm a whispering SOCK,
    and we're leaving at dawn, with the key in the lock.

|_|_|_|_|_|_|_|@| crib    [Enter: lay the child down]

You lower the child onto the mattress, and slide your arm out an inch at a time.
Eyes shut, warm and perfectly safe, the child says:

    WE WILL KEEP YOUR OTHER RED SOCK.

The child sighs, and sleeps soundly on.
All this time, you had been blaming yourself.
