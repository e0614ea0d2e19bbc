LULLABY WITH FLOORBOARDS, No. 12, Week 1, Night 7
Last night the floor said: YOUR OTHER SLIPPER SAID TO SAY GOODBYE.

It is ten past three, and the child has finally gone heavy on your shoulder.
It is 8 steps to the crib, and the floor has something to say.

|@|_|_|_|_|_|_|_|_| crib    [Enter: take a step]

You drift past the family photographs.
The floor creaks: YOUR
You whisper, soft as flannel:

    All over the world, Jack, the moths whisper YOUR,
    and that's only a coat coming in through the door.

|_|@|_|_|_|_|_|_|_| crib    [Enter: take a step]

You roll from heel to toe, like a professional.
The wood says: OTHER
You sway a little, and sing:

    It's the moths bedding down with a last, sleepy OTHER,
    and the stars go to bed, Jack, one after another.

|_|_|@|_|_|_|_|_|_| crib    [Enter: take a step]

You tiptoe through the glow of the night-light.
The floor creaks: SLIPPER
One small ear twitches. You whisper:

    It's the moths counting sheep, and the sheep all say SLIPPER,
    and the stars are all sipping warm milk from the Dipper.

|_|_|_|@|_|_|_|_|_| crib    [Enter: take a step]

You step on a stuffed rabbit, as a muffler.
A plank drawls: IS
You buy a moment by humming, and then:

    The moths are from France, where "sweet dreams" is just IS,
    and it's fun when the light bulbs all flicker and fizz.

|_|_|_|_|@|_|_|_|_| crib    [Enter: take a step]

You feint left, and step right.
The floor creaks: BACK
The child frowns in a thoughtful way. You hurry on:

    It's still just the moths, Jack, they've learned to say BACK,
    and that's only a smile, in the shape of a crack.

|_|_|_|_|_|@|_|_|_| crib    [Enter: take a step]

You lower one toe. One. Barely.
A plank drawls: IN
In the coziest whisper ever to crack down the middle:

    All right, there's no moths. It was me. I said IN,
    and I know that these stories are wearing quite thin.

|_|_|_|_|_|_|@|_|_| crib    [Enter: take a step]

You promise the floor a coat of wax, and step.
The hallway mutters: THE
An eyelid flickers. You sing for all you're worth:

    I've been meaning to mention, my real name is THE,
    and I'm not going mad, little bunny. Nuh-uh.

|_|_|_|_|_|_|_|@|_| crib    [Enter: take a step]

You go forward on your knees.
The floor creaks: DRAWER
With a tear running into your ear, you croon:

    The wheels on the bus, as we know, Jack, go DRAWER,
    and tomorrow we're living, my Jack, at the store.

|_|_|_|_|_|_|_|_|@| crib    [Enter: lay the child down]

You lower the child onto the mattress, and slide your arm out an inch at a time.
Eyes shut, warm and perfectly safe, the child says:

    YOUR OTHER SLIPPER IS BACK IN THE DRAWER.

Jack sighs, and sleeps soundly on.
The drawer, when you get there, has been painted shut.
