LULLABY WITH FLOORBOARDS, No. 677

The child is asleep on your collarbone, holding a cracker.
It is 6 steps to the crib, and the floor has something to say.

|@|_|_|_|_|_|_| crib    [Enter: take a step]

You drift past the family photographs.
The hallway mutters: WE
You sing into the top of a warm head:

    What a nice, drowsy sound, when the geese murmur WE,
    and the clover is rocking one fat little bee.

|_|@|_|_|_|_|_| crib    [Enter: take a step]

You tiptoe through the glow of the night-light.
A loose nail squeaks: HID
Without missing a beat, you murmur:

    Now hush, it's the geese, with their soft little HID,
    and the mole has turned in, as his grandfather did.

|_|_|@|_|_|_|_| crib    [Enter: take a step]

You feint left, and step right.
A loose nail squeaks: YOUR
You sing, through a fixed smile:

    The geese sign their letters sincerely, Jack, YOUR,
    and that's one of those noises we like to ignore.

|_|_|_|@|_|_|_| crib    [Enter: take a step]

You pass the linen closet, which you thought you had passed.
The floor creaks: OTHER
The thumb comes out of the mouth. You croon:

    The geese are in love, Jack. Significant OTHER,
    and that isn't a ghost, it's a sheet and its brother.

|_|_|_|_|@|_|_| crib    [Enter: take a step]

You step squarely on a building block, and scream with your eyebrows.
The wood says: NEW
In the coziest whisper ever to crack down the middle:

    The geese have a lawyer. The lawyer says NEW,
    and between you and me, Jack, I haven't a clue.

|_|_|_|_|_|@|_| crib    [Enter: take a step]

You promise the floor a coat of wax, and step.
A plank drawls: SOCK
You sing, very sweetly, staring at nothing:

    It's a puppet. Hello! I'm a whispering SOCK,
    and I'm humming, my Jack, from contentment, not shock.

|_|_|_|_|_|_|@| crib    [Enter: lay the child down]

You lower the child onto the mattress, and slide your arm out an inch at a time.
Eyes shut, warm and perfectly safe, the child says:

    WE HID YOUR OTHER NEW SOCK.

Jack sighs, and sleeps soundly on.
Somewhere under the hall, something is moved to a better hiding place.
