// Tells a night's walk as pages of text, with one page for each press of Enter.
import random { Rng }
import ./couplets { Couplet }
import ./messages { Message }
import ./sections { Sections }
import ./song
import ./stages

const narration: Sections = sections.load("narration.txt")
const aftermaths: Sections = sections.load("aftermaths.txt")

// Returns the opening page, a page for each step, and the page at the crib.
pub fn pages(seed: Int) -> List<Text> {
  // There's a page for each word of the message, in order, with a couplet for that word. The last
  // page has the whole message.
  spec said = messages.for_seed(seed)
  claim result.size == said.words.size + 2
  claim every step, word in said.words { shows_couplet_for(result[step + 1], word) }
  claim result[result.size - 1].contains(said.sentence())

  message = messages.for_seed(seed)
  var rng = random.new(seed)
  lullaby = song.compose(message.words, edit rng)
  var narrator = Narrator { rng }
  var all: List<Text> = [narrator.opening_page(seed, lullaby.size)]
  for step, couplet in lullaby {
    invariant all.size == step + 1

    // The opening comes first, so a step's page is one further on.
    invariant every done in 0..step { shows_couplet_for(all[done + 1], message.words[done]) }

    all.push(narrator.step_page(couplet, step, lullaby.size))
  }

  all.push(narrator.crib_page(message))
  all
}

spec fn shows_couplet_for(page: Str, word: Str) -> Bool {
  any couplet: Couplet {
    couplet.creak == word and page.contains(couplet.excuse) and page.contains(couplet.reply)
  }
}

type Narrator { rng: Rng, used: Set<Text> = Set() }

fn Narrator.opening_page(edit self, seed: Int, step_count: Size) -> Text {
  """
    LULLABY WITH FLOORBOARDS, No. {seed}

    {@fresh_line(narration, "opening")}
    It is {step_count} steps to the crib, and the floor has something to say.

    {hallway(0, step_count)}
    """
}

fn Narrator.step_page(edit self, couplet: Couplet, step: Size, step_count: Size) -> Text {
  claim result.contains(couplet.excuse) and result.contains(couplet.reply)

  stage = stages.at_step(step, step_count).name
  sound = @rng.choice(sections.entries(narration, "creak")) else panic("the floor has no voice")
  """

    {@fresh_line(narration, "{stage} step")}
    {sound}: {couplet.creak}
    {@fresh_line(narration, "{stage} voice")}

        {couplet.excuse}
        {couplet.reply}

    {hallway(step + 1, step_count)}
    """
}

fn Narrator.crib_page(edit self, message: Message) -> Text {
  """

    You lower the child onto the mattress, and slide your arm out an inch at a time.
    Eyes shut, warm and perfectly safe, the child says:

        {message.sentence()}

    The child sighs, and sleeps soundly on.
    {@fresh_line(aftermaths, message.grievance)}
    """
}

fn Narrator.fresh_line(edit self, file: Sections, heading: Str) -> Text {
  fresh = sections.entries(file, heading).filter(line => not @used.has(line))
  line = @rng.choice(fresh) else panic("the narrator has run out of {heading}")
  @used.add(line)
  line
}

// Draws the boards, with the parent on the one last stepped on, and says what Enter will do.
fn hallway(steps_taken: Size, step_count: Size) -> Text {
  require steps_taken <= step_count

  action = if steps_taken < step_count { "take a step" } else { "lay the child down" }
  "{"|_".repeat(steps_taken)}|@{"|_".repeat(step_count - steps_taken)}| crib    [Enter: {action}]"
}

expect hallway(0, 3) == "|@|_|_|_| crib    [Enter: take a step]"
expect hallway(3, 3) == "|_|_|_|@| crib    [Enter: lay the child down]"
