LULLABY WITH FLOORBOARDS, No. 31

The child is asleep on your collarbone, holding a cracker.
It is 8 steps to the crib, and the floor has something to say.

|@|_|_|_|_|_|_|_|_| crib    [Enter: take a step]

You tiptoe through the glow of the night-light.
A board groans: YOUR
One small ear twitches. You whisper:

    Sleep on, it's the geese softly sighing out YOUR,
    and that's only some moonlight laid out on the floor.

|_|@|_|_|_|_|_|_|_| crib    [Enter: take a step]

You roll from heel to toe, like a professional.
A loose nail squeaks: NEW
You sing into the top of a warm head:

    The geese all blow kisses that come out as NEW,
    and the cow is too drowsy to finish her moo.

|_|_|@|_|_|_|_|_|_| crib    [Enter: take a step]

You ease one foot forward.
The wood says: SPOON
You sway a little, and sing:

    When the geese are contented, they sometimes go SPOON,
    and the cow's coming home from her jump on the moon.

|_|_|_|@|_|_|_|_|_| crib    [Enter: take a step]

You slide a foot along without lifting it.
A board groans: IS
One small eyebrow goes up. You sing, quickly:

    That's only the forecast. Tomorrow is IS,
    and that shadow's not mine, so it's probably his.

|_|_|_|_|@|_|_|_|_| crib    [Enter: take a step]

You wait a full minute, and step when the floor least expects it.
A plank drawls: NOT
The child stirs. You whisper, a little too brightly:

    Old Hamlet is sleepy. To be, pet, or NOT,
    and I did know the reason, my love, but forgot.

|_|_|_|_|_|@|_|_|_| crib    [Enter: take a step]

You step squarely on a building block, and scream with your eyebrows.
A loose nail squeaks: IN
You sing, very sweetly, staring at nothing:

    Surprise! It's a party! The password is IN,
    and I'm fighting a floor, and the floor, dear, may win.

|_|_|_|_|_|_|@|_|_| crib    [Enter: take a step]

You mouth the word "please" at the floor, and step.
A board groans: THE
You open your mouth, and hope that there's a song in it:

    That was just my last nerve, pet. It snapped and went THE,
    and the reason is simple. The reason is... uh.

|_|_|_|_|_|_|_|@|_| crib    [Enter: take a step]

You try going backward, in case that's the trick.
The wood says: SHED
You sing, tenderly, through your teeth:

    Old MacDonald had geese, with an E, I, E, SHED,
    and my nerves, little Rosie, are down to one thread.

|_|_|_|_|_|_|_|_|@| crib    [Enter: lay the child down]

You lower the child onto the mattress, and slide your arm out an inch at a time.
Eyes shut, warm and perfectly safe, the child says:

    YOUR NEW SPOON IS NOT IN THE SHED.

Rosie sighs, and sleeps soundly on.
That was going to be your whole Saturday.
