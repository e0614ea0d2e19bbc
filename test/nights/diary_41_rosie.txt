LULLABY WITH FLOORBOARDS, No. 41, Week 1, Night 1

The child is asleep on your collarbone, holding a cracker.
It is 9 steps to the crib, and the floor has something to say.

|@|_|_|_|_|_|_|_|_|_| crib    [Enter: take a step]

You step where the runner is thickest.
A loose nail squeaks: WE
You sing into the top of a warm head:

    Now hush, it's the frogs, with their soft little WE,
    and it's all just as normal as normal can be.

|_|@|_|_|_|_|_|_|_|_| crib    [Enter: take a step]

You roll from heel to toe, like a professional.
A plank drawls: HAVE
You sway a little, and sing:

    When the frogs are contented, they sometimes go HAVE,
    and the car's being lulled by its gentle sat nav.

|_|_|@|_|_|_|_|_|_|_| crib    [Enter: take a step]

You step over a wooden giraffe.
The hallway mutters: YOUR
Without missing a beat, you murmur:

    It's that time of the year when the frogs all go YOUR,
    and the sheep have lain down and stopped keeping the score.

|_|_|_|@|_|_|_|_|_|_| crib    [Enter: take a step]

You feint left, and step right.
The hallway mutters: SPARE
The child frowns in a thoughtful way. You hurry on:

    The frogs have gone bowling, and that was a SPARE,
    and it's only the house letting out some old air.

|_|_|_|_|@|_|_|_|_|_| crib    [Enter: take a step]

You wait a full minute, and step when the floor least expects it.
A board groans: KEY
The thumb comes out of the mouth. You croon:

    The frogs are from France, where "sweet dreams" is just KEY,
    and the chairs moved themselves, so we got that for free.

|_|_|_|_|_|@|_|_|_|_| crib    [Enter: take a step]

You hold your breath, in order to weigh less.
A board groans: AND
You sing, through a fixed smile:

    The frogs never finish a sentence, just AND,
    and it's heat, little Rosie, that makes words expand.

|_|_|_|_|_|_|@|_|_|_| crib    [Enter: take a step]

You step squarely on a building block, and scream with your eyebrows.
The wood says: WE
You sing, tenderly, through your teeth:

    I swear on the mortgage, the frogs just said WE,
    and I've not been to sleep since last Tuesday at three.

|_|_|_|_|_|_|_|@|_|_| crib    [Enter: take a step]

You shut your eyes, so that the floor can't see you.
A plank drawls: HATE
You open your mouth, and hope that there's a song in it:

    Old MacDonald had frogs, with an E, I, E, HATE,
    and I'm great, little Rosie. I'm doing just great.

|_|_|_|_|_|_|_|_|@|_| crib    [Enter: take a step]

You try going backward, in case that's the trick.
The floor creaks: IT
An eyelid flickers. You sing for all you're worth:

    I have no more excuses. That's it, love. That's IT,
    and I'm lying, my Rosie, but only a bit.

|_|_|_|_|_|_|_|_|_|@| crib    [Enter: lay the child down]

You lower the child onto the mattress, and slide your arm out an inch at a time.
Eyes shut, warm and perfectly safe, the child says:

    WE HAVE YOUR SPARE KEY AND WE HATE IT.

Rosie sighs, and sleeps soundly on.
Somewhere under the hall, something is moved to a better hiding place.
