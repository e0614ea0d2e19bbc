# The first line of each couplet, which ends on the word just creaked. The names in angle brackets
# are in fillers.txt, apart from two that stand for the creak: <DUM> if its first syllable is
# stressed, as in SOCK or OTHER, and <daDUM> if its second is, as in REMOTE.
# A line that ends on a word in capitals is kept for just that creak. The others may be sung with
# any creak, even EAT, so they only quote it, and don't speak of the child.

# Each of these names the night's scapegoat, since any of them may open the song.
cozy:
  That's only the <them>, <dear>, they [often say <DUM>|mutter <daDUM>],
  Now hush, it's the <them>, with their [soft little <DUM>|gentle <daDUM>],
  The <them> say good night, and their [word for it's <DUM>|word is <daDUM>],
  Lie still, little <darling>, the <them> [just said <DUM>|said <daDUM>],
  It's the <them> bedding down with a [last, sleepy <DUM>|drowsy <daDUM>],
  Oh, the cows all say moo, and the <them> [all say <DUM>|say <daDUM>],
  When the <them> are contented, they [sometimes go <DUM>|murmur <daDUM>],
  Sleep on, it's the <them> softly [sighing out <DUM>|sighing <daDUM>],
  All over the world, <dear>, the <them> [whisper <DUM>|sigh <daDUM>],
  Oh, rock-a-bye, <darling>, the <them> [have said <DUM>|said <daDUM>],
  It's that time of the year when the <them> [all go <DUM>|go <daDUM>],
  What a nice, drowsy sound, when the <them> [murmur <DUM>|hum <daDUM>],
  The <them> all blow kisses that [come out as <DUM>|sound like <daDUM>],
  It's the <them> counting sheep, and the [sheep all say <DUM>|sheep say <daDUM>],

strained:
  The <them> went to night school, and [there they learned <DUM>|studied <daDUM>],
  It's still just the <them>, <dear>, they've [learned to say <DUM>|added <daDUM>],
  The <them> have some friends, and the [friends just said <DUM>|friends said <daDUM>],
  The <them> are from France, where "sweet dreams" [is just <DUM>|is <daDUM>],
  The <them> have a crossword, and [nine down is <DUM>|needed <daDUM>],
  The <them> have a cousin whose [nickname is <DUM>|name is <daDUM>],
  The <them> have a play, and their [one line is <DUM>|line is <daDUM>],
  I read in a study that <them> [can say <DUM>|say <daDUM>],
  That's part of the song, where we [all whisper <DUM>|all sing <daDUM>],
  My grandmother sang this, and [she, too, sang <DUM>|she sang <daDUM>],
  That was only my knee, which can [click and say <DUM>|sound like <daDUM>],
  That's only the forecast. [Tomorrow is <DUM>|It's mostly <daDUM>],
  It's a very rare bird called the [Lesser Brown <DUM>|Spotted <daDUM>],
  When timber cools down, it [lets out the word <DUM>|releases <daDUM>],
  That's only my tummy, which [tends to say <DUM>|gurgles <daDUM>],
  That's only the fridge, <dear>, [I've set it to <DUM>|it's set to <daDUM>],

  The next verse, as you know, is called Little Bo SOCK,
  There was an old woman who lived in a SHOE,
  You remember the dish, who ran off with the SPOON,
  It's a story, my <darling>, about a glass SLIPPER,
  Oh, hickory dickory, mouse up the CLOCK,
  Oh, sing of the sandman, whose first name is OTHER,
  The <them> have a form, and they're ticking off OTHER,
  The <them> are in love, <dear>. Significant OTHER,
  The <them> sign their letters sincerely, <dear>, YOUR,
  The <them> have been shopping, and everything's NEW,
  The <them> have been sunning, and came out all RED,
  The <them> play the trumpet. They're feeling quite BLUE,
  The <them> have gone bowling, and that was a SPARE,
  The <them> do their laundry at night. There's a SOCK,
  It's how a French piglet says yes to you: WE,
  It's the haves and the have-nots, and that was a HAVE,
  The <them> have been learning their manners. See? PLEASE,
  It's a song about colors! The first one is RED,
  Oh, lavender's, dilly, oh, dilly, yes, BLUE,
  The <them> are just wishing me all of the BEST,
  The <them> have reviewed me. They think I sound NICE,
  The moon's an old baby, but sometimes she's NEW,
  The <them> never finish a sentence, just AND,
  The <them> lost their place and are stuck upon THE,
  The <them> want the channel changed. Hence, <dear>, REMOTE,
  The <them> have a game on, and one of them's IT,
  Old Hamlet is sleepy. To be, <dear>, or NOT,
  It's a sheep with a tickle, whose baa comes out BACK,
  The <them> are just sending their very best LOVE,

threadbare:
  All right, there's no <them>. It was me. [I said <DUM>|Me. <daDUM>],
  La la, la la la, la la [la, la la <DUM>|la, la <daDUM>],
  I didn't hear anything, [least of all <DUM>|much less <daDUM>],
  It's the <them>, or a ghost, or the <them>. [Who cares? <DUM>|Look, <daDUM>],
  Oh, something, oh, something, oh, [something, and <DUM>|something <daDUM>],
  I've been meaning to mention, my [real name is <DUM>|name is <daDUM>],
  Is there anyone, <darling>, who's [never said <DUM>|not said <daDUM>],
  I'm dreaming, that's all, and I [must have dreamed <DUM>|just dreamed <daDUM>],
  The <them> have a lawyer. [The lawyer says <DUM>|He's pleading <daDUM>],
  That's only an earthquake. [The small ones say <DUM>|They all say <daDUM>],
  Yes, fine, it's the floor, and the floor [has said <DUM>|said <daDUM>],
  That was just my last nerve, <dear>. It [snapped and went <DUM>|whimpered <daDUM>],
  Surprise! It's a party! The [password is <DUM>|theme is <daDUM>],
  Oh, twinkle, oh, twinkle, that [star is called <DUM>|star is <daDUM>],
  The wheels on the bus, as we [know, <dear>, go <DUM>|know, go <daDUM>],
  Old MacDonald had <them>, with an E, I, [E, <DUM>|<daDUM>],
  I swear on the mortgage, the <them> [just said <DUM>|said <daDUM>],
  Oh, come on. I mean, hush. I mean, [lullaby, <DUM>|lovely, <daDUM>],

  It's a puppet. Hello! I'm a whispering SOCK,
  If it isn't one thing, then it must be the OTHER,
  Oh, hush, little hallway, and put in a SOCK,
  It's a house that can talk, <dear>. Now isn't that NICE,
  I am calm. I am rested. I'm doing my BEST,
  And so blah, blah, a pumpkin, and blah, a glass SLIPPER,
  I am waiting, my <darling>, for one other SHOE,
  It's the <them>. They have hands now. They're wanting a GLOVE,
  There's no sound, there's no hallway, there isn't a SPOON,
  It's a sheep, and the sheep has escaped from its PEN,
  Our chances of sleeping are growing REMOTE,
  That's the <them> calling me, and correctly, a MUG,
  If that isn't the <them>, I will eat my own HAT,
  I will sweep this whole evening right under the RUG,
  The <them> have a meeting, and that was the CHAIR,
  On a scale, <dear>, of one to not coping, I'm TEN,
  Forget what I said about <them>. It was MICE,
  Oh, good. Oh, how lovely. It's talking AGAIN,
  I have no more excuses. That's it, <dear>. That's IT,
  It's the <them>. And yes, floorboard, I'm looking at YOU,
  At the rate we are going, we'll get there in JUNE,
  That's the <them> taking pictures, my <darling>. Say CHEESE,
  I have dreamed of a faraway country called BED,
  It's a word from my youth. I believe it was SLEEP,
  It's the floor. Yes, it talks. And you know, talk is CHEAP,
  Say good night to my reason, my <darling>. GOODBYE,
