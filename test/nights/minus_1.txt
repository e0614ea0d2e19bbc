LULLABY WITH FLOORBOARDS, No. -1

The child is asleep on your collarbone, holding a cracker.
It is 6 steps to the crib, and the floor has something to say.

|@|_|_|_|_|_|_| crib    [Enter: take a step]

You roll from heel to toe, like a professional.
A board groans: WE
You sing into the top of a warm head:

    It's that time of the year when the moths all go WE,
    and it's all just as normal as normal can be.

|_|@|_|_|_|_|_| crib    [Enter: take a step]

You step where the runner is thickest.
The wood says: STILL
The child snuffles. You croon:

    Sleep on, it's the moths softly sighing out STILL,
    and the moon's put her elbows up onto the sill.

|_|_|@|_|_|_|_| crib    [Enter: take a step]

You slide a foot along without lifting it.
The floor creaks: HATE
The thumb comes out of the mouth. You croon:

    It's a very rare bird called the Lesser Brown HATE,
    and it's good for a painting to slowly rotate.

|_|_|_|@|_|_|_| crib    [Enter: take a step]

You hold your breath, in order to weigh less.
A board groans: THAT
The child stirs. You whisper, a little too brightly:

    The moths are from France, where "sweet dreams" is just THAT,
    and the walls like to lean in at night for a chat.

|_|_|_|_|@|_|_| crib    [Enter: take a step]

You mouth the word "please" at the floor, and step.
The floor creaks: RED
An eyelid flickers. You sing for all you're worth:

    The moths have a lawyer. The lawyer says RED,
    and I once had a thought, and it lived in my head.

|_|_|_|_|_|@|_| crib    [Enter: take a step]

You promise the floor a coat of wax, and step.
The floor creaks: MAT
In the coziest whisper ever to crack down the middle:

    It's the moths, or a ghost, or the moths. Who cares? MAT,
    and I think I would like to go live with the cat.

|_|_|_|_|_|_|@| crib    [Enter: lay the child down]

You lower the child onto the mattress, and slide your arm out an inch at a time.
Eyes shut, warm and perfectly safe, the child says:

    WE STILL HATE THAT RED MAT.

The child sighs, and sleeps soundly on.
It looked different in the store.
