# The prose between the couplets. No line is used twice in a night, so each stage needs at least as
# many steps and voices as it has boards.

opening:
  It is ten past three, and the child has finally gone heavy on your shoulder.
  It took four stories, two cups of water and a lap of the kitchen, but the child is asleep.
  The child is asleep on your collarbone, holding a cracker.
  After two hours, the child's eyes have closed. Your left arm went to sleep some time ago.
  The child is asleep, one fist wound firmly into your hair.

cozy step:
  You ease one foot forward.
  You glide past the linen closet.
  You step over a wooden giraffe.
  You tiptoe through the glow of the night-light.
  You roll from heel to toe, like a professional.
  You pick a board that has never given you any trouble.
  You drift past the family photographs.
  You step where the runner is thickest.

strained step:
  You try the very edge, along the wall.
  You take one enormous stride, to skip a few boards.
  You feint left, and step right.
  You slide a foot along without lifting it.
  You hold your breath, in order to weigh less.
  You step on a stuffed rabbit, as a muffler.
  You pass the linen closet, which you thought you had passed.
  You wait a full minute, and step when the floor least expects it.

threadbare step:
  You step squarely on a building block, and scream with your eyebrows.
  You mouth the word "please" at the floor, and step.
  You lower one toe. One. Barely.
  You go forward on your knees.
  You shut your eyes, so that the floor can't see you.
  You step with the calm of someone who has nothing left.
  You try going backward, in case that's the trick.
  You promise the floor a coat of wax, and step.

creak:
  A board groans
  The floor creaks
  The wood says
  A plank drawls
  A loose nail squeaks
  The hallway mutters

cozy voice:
  You whisper, soft as flannel:
  The child snuffles. You croon:
  You sway a little, and sing:
  One small ear twitches. You whisper:
  You sing into the top of a warm head:
  Without missing a beat, you murmur:

strained voice:
  One small eyebrow goes up. You sing, quickly:
  The child stirs. You whisper, a little too brightly:
  You sing, through a fixed smile:
  The thumb comes out of the mouth. You croon:
  You buy a moment by humming, and then:
  The child frowns in a thoughtful way. You hurry on:

threadbare voice:
  You sing, tenderly, through your teeth:
  An eyelid flickers. You sing for all you're worth:
  With a tear running into your ear, you croon:
  You sing, very sweetly, staring at nothing:
  In the coziest whisper ever to crack down the middle:
  You open your mouth, and hope that there's a song in it:
