LULLABY WITH FLOORBOARDS, No. 2235

The child is asleep on your collarbone, holding a cracker.
It is 6 steps to the crib, and the floor has something to say.

|@|_|_|_|_|_|_| crib    [Enter: take a step]

You step over a wooden giraffe.
The wood says: WE
Without missing a beat, you murmur:

    Oh, the cows all say moo, and the frogs all say WE,
    and the sparrows are snug in the crook of their tree.

|_|@|_|_|_|_|_| crib    [Enter: take a step]

You ease one foot forward.
A plank drawls: STILL
One small ear twitches. You whisper:

    The frogs all blow kisses that come out as STILL,
    and the miller has blown out the lamp at the mill.

|_|_|@|_|_|_|_| crib    [Enter: take a step]

You hold your breath, in order to weigh less.
The hallway mutters: HAVE
You sing, through a fixed smile:

    It's the haves and the have-nots, and that was a HAVE,
    and that tentacle's only come up through the lav.

|_|_|_|@|_|_|_| crib    [Enter: take a step]

You slide a foot along without lifting it.
The hallway mutters: YOUR
One small eyebrow goes up. You sing, quickly:

    The frogs sign their letters sincerely, lamb, YOUR,
    and it's only a sort of a comforting roar.

|_|_|_|_|@|_|_| crib    [Enter: take a step]

You lower one toe. One. Barely.
The floor creaks: OTHER
An eyelid flickers. You sing for all you're worth:

    Surprise! It's a party! The password is OTHER,
    and I'm fine. Never better. Oh, help me. Oh, brother.

|_|_|_|_|_|@|_| crib    [Enter: take a step]

You step with the calm of someone who has nothing left.
A plank drawls: REMOTE
You sing, very sweetly, staring at nothing:

    Our chances of sleeping are growing REMOTE,
    and I'm writing this hallway a very stiff note.

|_|_|_|_|_|_|@| crib    [Enter: lay the child down]

You lower the child onto the mattress, and slide your arm out an inch at a time.
Eyes shut, warm and perfectly safe, the child says:

    WE STILL HAVE YOUR OTHER REMOTE.

The child sighs, and sleeps soundly on.
Somewhere under the hall, something is moved to a better hiding place.
