LULLABY WITH FLOORBOARDS, No. 6

It took four stories, two cups of water and a lap of the kitchen, but the child is asleep.
It is 10 steps to the crib, and the floor has something to say.

|@|_|_|_|_|_|_|_|_|_|_| crib    [Enter: take a step]

You roll from heel to toe, like a professional.
The wood says: MOP
You sing into the top of a warm head:

    It's the frogs counting sheep, and the sheep all say MOP,
    and the bunny is down to his very last hop.

|_|@|_|_|_|_|_|_|_|_|_| crib    [Enter: take a step]

You glide past the linen closet.
A loose nail squeaks: US
The child snuffles. You croon:

    The frogs say good night, and their word for it's US,
    and the moon's going by like a slow, silver bus.

|_|_|@|_|_|_|_|_|_|_|_| crib    [Enter: take a step]

You tiptoe through the glow of the night-light.
A plank drawls: BY
You whisper, soft as flannel:

    It's that time of the year when the frogs all go BY,
    and the blackbirds are all fast asleep in their pie.

|_|_|_|@|_|_|_|_|_|_|_| crib    [Enter: take a step]

You slide a foot along without lifting it.
A loose nail squeaks: NOON
The child stirs. You whisper, a little too brightly:

    The frogs have a crossword, and nine down is NOON,
    and the rain in the closet's a minor monsoon.

|_|_|_|_|@|_|_|_|_|_|_| crib    [Enter: take a step]

You pass the linen closet, which you thought you had passed.
The floor creaks: OR
You buy a moment by humming, and then:

    That's only the forecast. Tomorrow is OR,
    and that's one of those noises we like to ignore.

|_|_|_|_|_|@|_|_|_|_|_| crib    [Enter: take a step]

You try the very edge, along the wall.
The floor creaks: WE
The child frowns in a thoughtful way. You hurry on:

    It's still just the frogs, pet, they've learned to say WE,
    and that click was the lock trying on a new key.

|_|_|_|_|_|_|@|_|_|_|_| crib    [Enter: take a step]

You shut your eyes, so that the floor can't see you.
The wood says: KEEP
With a tear running into your ear, you croon:

    Old MacDonald had frogs, with an E, I, E, KEEP,
    and I see now, my dove, why the house was so cheap.

|_|_|_|_|_|_|_|@|_|_|_| crib    [Enter: take a step]

You go forward on your knees.
The floor creaks: YOUR
You sing, tenderly, through your teeth:

    La la, la la la, la la la, la la YOUR,
    and tomorrow we're living, my lamb, at the store.

|_|_|_|_|_|_|_|_|@|_|_| crib    [Enter: take a step]

You try going backward, in case that's the trick.
The wood says: OTHER
An eyelid flickers. You sing for all you're worth:

    I didn't hear anything, least of all OTHER,
    and I'm done with this house, dear. We're buying another.

|_|_|_|_|_|_|_|_|_|@|_| crib    [Enter: take a step]

You step with the calm of someone who has nothing left.
A loose nail squeaks: SOCK
You sing, very sweetly, staring at nothing:

    Oh, hush, little hallway, and put in a SOCK,
    and I'm humming, my sweet, from contentment, not shock.

|_|_|_|_|_|_|_|_|_|_|@| crib    [Enter: lay the child down]

You lower the child onto the mattress, and slide your arm out an inch at a time.
Eyes shut, warm and perfectly safe, the child says:

    MOP US BY NOON OR WE KEEP YOUR OTHER SOCK.

The child sighs, and sleeps soundly on.
You have had worse terms from the bank.
