LULLABY WITH FLOORBOARDS, No. 635

After two hours, the child's eyes have closed. Your left arm went to sleep some time ago.
It is 7 steps to the crib, and the floor has something to say.

|@|_|_|_|_|_|_|_| crib    [Enter: take a step]

You roll from heel to toe, like a professional.
The floor creaks: PLEASE
You whisper, soft as flannel:

    Oh, the cows all say moo, and the trees all say PLEASE,
    and the hive is all humming with slumbering bees.

|_|@|_|_|_|_|_|_| crib    [Enter: take a step]

You drift past the family photographs.
The hallway mutters: SLOP
Without missing a beat, you murmur:

    Oh, rock-a-bye, Rosie, the trees have said SLOP,
    and the rain's going plip, and then, later on, plop.

|_|_|@|_|_|_|_|_| crib    [Enter: take a step]

You slide a foot along without lifting it.
A board groans: MORE
You sing, through a fixed smile:

    That's part of the song, where we all whisper MORE,
    and the hall's the same length that it was, dear, before.

|_|_|_|@|_|_|_|_| crib    [Enter: take a step]

You pass the linen closet, which you thought you had passed.
A plank drawls: BREAD
The child stirs. You whisper, a little too brightly:

    I read in a study that trees can say BREAD,
    and that's only the rake walking home to the shed.

|_|_|_|_|@|_|_|_| crib    [Enter: take a step]

You promise the floor a coat of wax, and step.
The hallway mutters: BY
You sing, tenderly, through your teeth:

    The wheels on the bus, as we know, pet, go BY,
    and it's only the grown-up who's going to cry.

|_|_|_|_|_|@|_|_| crib    [Enter: take a step]

You step with the calm of someone who has nothing left.
A board groans: THE
You sing, very sweetly, staring at nothing:

    Is there anyone, Rosie, who's never said THE,
    and I'm not going mad, little Rosie. Nuh-uh.

|_|_|_|_|_|_|@|_| crib    [Enter: take a step]

You step squarely on a building block, and scream with your eyebrows.
A plank drawls: DOOR
You open your mouth, and hope that there's a song in it:

    I've been meaning to mention, my real name is DOOR,
    and this hallway and I are now, sweetly, at war.

|_|_|_|_|_|_|_|@| crib    [Enter: lay the child down]

You lower the child onto the mattress, and slide your arm out an inch at a time.
Eyes shut, warm and perfectly safe, the child says:

    PLEASE SLOP MORE BREAD BY THE DOOR.

Rosie sighs, and sleeps soundly on.
With a toddler in the house, this should not be a problem.
