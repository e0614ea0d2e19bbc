LULLABY WITH FLOORBOARDS, No. 58

The child is asleep, one fist wound firmly into your hair.
It is 9 steps to the crib, and the floor has something to say.

|@|_|_|_|_|_|_|_|_|_| crib    [Enter: take a step]

You roll from heel to toe, like a professional.
A plank drawls: WE
You sing into the top of a warm head:

    It's that time of the year when the moths all go WE,
    and there's nobody up but the moonlight and me.

|_|@|_|_|_|_|_|_|_|_| crib    [Enter: take a step]

You step where the runner is thickest.
The hallway mutters: LENT
The child snuffles. You croon:

    What a nice, drowsy sound, when the moths murmur LENT,
    and the cat's on the cushion, all curled and content.

|_|_|@|_|_|_|_|_|_|_| crib    [Enter: take a step]

You pick a board that has never given you any trouble.
A loose nail squeaks: YOUR
Without missing a beat, you murmur:

    Now hush, it's the moths, with their soft little YOUR,
    and that's only a coat coming in through the door.

|_|_|_|@|_|_|_|_|_|_| crib    [Enter: take a step]

You wait a full minute, and step when the floor least expects it.
The floor creaks: SPARE
You sing, through a fixed smile:

    The moths have gone bowling, and that was a SPARE,
    and I'm certain we've always had that extra stair.

|_|_|_|_|@|_|_|_|_|_| crib    [Enter: take a step]

You take one enormous stride, to skip a few boards.
The wood says: REMOTE
The child stirs. You whisper, a little too brightly:

    The moths want the channel changed. Hence, pet, REMOTE,
    and that scarf with a face is most likely a stoat.

|_|_|_|_|_|@|_|_|_|_| crib    [Enter: take a step]

You step on a stuffed rabbit, as a muffler.
The hallway mutters: TO
The thumb comes out of the mouth. You croon:

    The moths have a cousin whose nickname is TO,
    and that's only a cough from the chap up the flue.

|_|_|_|_|_|_|@|_|_|_| crib    [Enter: take a step]

You go forward on your knees.
A loose nail squeaks: THE
An eyelid flickers. You sing for all you're worth:

    La la, la la la, la la la, la la THE,
    and the reason is simple. The reason is... uh.

|_|_|_|_|_|_|_|@|_|_| crib    [Enter: take a step]

You shut your eyes, so that the floor can't see you.
A plank drawls: BIN
You sing, tenderly, through your teeth:

    Oh, something, oh, something, oh, something, and BIN,
    and the drink that this grown-up has earned is a gin.

|_|_|_|_|_|_|_|_|@|_| crib    [Enter: take a step]

You promise the floor a coat of wax, and step.
The wood says: AGAIN
In the coziest whisper ever to crack down the middle:

    Old MacDonald had moths, with an E, I, AGAIN,
    and I'm calling some large and professional men.

|_|_|_|_|_|_|_|_|_|@| crib    [Enter: lay the child down]

You lower the child onto the mattress, and slide your arm out an inch at a time.
Eyes shut, warm and perfectly safe, the child says:

    WE LENT YOUR SPARE REMOTE TO THE BIN AGAIN.

The child sighs, and sleeps soundly on.
Well, it's nice to be kept informed.
