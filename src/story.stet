// Tells a night's walk as pages of text, with one page for each press of Enter.
import random { Rng }
import ./couplets { Couplet }
import ./heard { Heard }
import ./messages { Message }
import ./names { Name }
import ./sections { Sections }
import ./song
import ./stages
import ./title

const narration: Sections = sections.load("narration.txt")
const aftermaths: Sections = sections.load("aftermaths.txt")

// Returns the opening page, a page for each step, and the page at the crib. With no ports to use,
// it gives the same pages for the same seed and name.
pub fn pages(seed: Int, name: Name? = none) -> List<Text> uses nothing {
  // There's a page for each word of the message, in order. The floor creaks that word, and the
  // parent sings the lullaby's couplet for it. At the crib, the child says those words and no
  // others. The claim fetches the message and spells the title for itself, so that it doesn't take
  // the code's word for either. `said` is only for the proof, and costs nothing at run time.
  spec said = messages.for_seed(seed)
  claim any sung: List<Couplet> {
    song.is_lullaby_for(sung, said.words)
      and is_telling(result, "LULLABY WITH FLOORBOARDS, No. {seed}", sung, said, name)
  }

  message = messages.for_seed(seed)
  var rng = random.new(seed)
  lullaby = song.compose(message.words, Heard.of([]), edit rng)
  tell(title.of(seed), lullaby, message, name, rng)
}

// Returns the pages of any night. `top` is the title, with any line that goes directly below it.
pub fn tell(
  top: Str,
  lullaby: [Couplet],
  message: Message,
  name: Name?,
  take rng: Rng,
) -> List<Text> {
  claim is_telling(result, top, lullaby, message, name)

  var narrator = Narrator { rng }
  var all: List<Text> = [narrator.opening_page(top, lullaby.size)]
  for step, couplet in lullaby {
    invariant all.size == step + 1

    // The opening comes first, so a step's page is one further on.
    invariant every done in 0..step {
      is_step_page(all[done + 1], lullaby[done], done, lullaby.size, name)
    }

    all.push(narrator.step_page(couplet, step, lullaby.size, name))
  }

  all.push(narrator.crib_page(message, name))
  all
}

type Narrator { rng: Rng, used: Set<Text> = Set() }

fn Narrator.opening_page(edit self, top: Str, step_count: Size) -> Text {
  claim is_opening_page(result, top, step_count)

  """
    {top}

    {@fresh_line(narration, "opening")}
    It is {step_count} steps to the crib, and the floor has something to say.

    {hallway(0, step_count)}
    """
}

fn Narrator.step_page(
  edit self,
  couplet: Couplet,
  step: Size,
  step_count: Size,
  name: Name?,
) -> Text {
  claim is_step_page(result, couplet, step, step_count, name)

  stage = stages.at_step(step, step_count).name
  sound = @rng.choice(sections.entries(narration, "creak")) else panic("the floor has no voice")
  """

    {@fresh_line(narration, "{stage} step")}
    {sound}: {couplet.creak}
    {@fresh_line(narration, "{stage} voice")}

        {names.sung_to(name, couplet.excuse)}
        {names.sung_to(name, couplet.reply)}

    {hallway(step + 1, step_count)}
    """
}

fn Narrator.crib_page(edit self, message: Message, name: Name?) -> Text {
  claim is_crib_page(result, message.sentence(), message.grievance, name)

  """

    You lower the child onto the mattress, and slide your arm out an inch at a time.
    Eyes shut, warm and perfectly safe, the child says:

        {message.sentence()}

    {sleeper(name)} sighs, and sleeps soundly on.
    {@fresh_line(aftermaths, message.grievance)}
    """
}

fn sleeper(name: Name?) -> Text {
  if name is some(given) { names.printed(given) } else { "The child" }
}

fn Narrator.fresh_line(edit self, file: Sections, heading: Str) -> Text {
  claim sections.listed(file, heading).has(result)

  fresh = sections.entries(file, heading).filter(line => not @used.has(line))
  line = @rng.choice(fresh) else panic("the narrator has run out of {heading}")
  @used.add(line)
  line
}

// Draws the boards, with the parent on the one last stepped on, and says what Enter will do.
fn hallway(steps_taken: Size, step_count: Size) -> Text {
  require steps_taken <= step_count
  claim result == hall_after(steps_taken, step_count)

  action = if steps_taken < step_count { "take a step" } else { "lay the child down" }
  "{"|_".repeat(steps_taken)}|@{"|_".repeat(step_count - steps_taken)}| crib    [Enter: {action}]"
}

expect hallway(0, 3) == "|@|_|_|_| crib    [Enter: take a step]"
expect hallway(3, 3) == "|_|_|_|@| crib    [Enter: lay the child down]"

pub spec fn is_telling(
  told: [Text],
  top: Str,
  sung: [Couplet],
  said: Message,
  name: Name?,
) -> Bool {
  told.size == sung.size + 2
    and is_opening_page(told[0], top, sung.size)
    and (every step, couplet in sung {
      is_step_page(told[step + 1], couplet, step, sung.size, name)
    })
    and is_crib_page(told[told.size - 1], said.sentence(), said.grievance, name)
}

// These give each page in full, so that there's no room on it for anything else. They leave open
// only which line is drawn from under a heading.
spec fn is_opening_page(page: Str, top: Str, step_count: Size) -> Bool {
  any opening in sections.listed(narration, "opening") {
    page
      == "{top}\n\n"
        + "{opening}\n"
        + "It is {step_count} steps to the crib, and the floor has something to say.\n\n"
        + hall_after(0, step_count)
  }
}

spec fn is_step_page(
  page: Str,
  couplet: Couplet,
  step: Size,
  step_count: Size,
  name: Name?,
) -> Bool {
  if step >= step_count { return false }
  stage = stages.at_step(step, step_count).name
  any footstep in sections.listed(narration, "{stage} step") {
    any sound in sections.listed(narration, "creak") {
      any voice in sections.listed(narration, "{stage} voice") {
        page
          == "\n{footstep}\n{sound}: {couplet.creak}\n{voice}\n\n"
            + "    {names.sung_to(name, couplet.excuse)}\n    {names.sung_to(name, couplet.reply)}\n\n"
            + hall_after(step + 1, step_count)
      }
    }
  }
}

spec fn is_crib_page(page: Str, sentence: Str, grievance: Str, name: Name?) -> Bool {
  child = if name is some(given) {
    given.bytes.filter(byte => byte != '-')
  } else {
    "The child".bytes
  }

  any aftermath in sections.listed(aftermaths, grievance) {
    page
      == "{before_the_message}{sentence}\n\n"
        + child
        + " sighs, and sleeps soundly on.\n{aftermath}"
  }
}

// The prover doesn't join long literals, so this has to be in one piece, as it is in `crib_page`.
const before_the_message = """

  You lower the child onto the mattress, and slide your arm out an inch at a time.
  Eyes shut, warm and perfectly safe, the child says:\n\n\x20\x20\x20\x20
  """

spec fn hall_after(steps_taken: Int, step_count: Int) -> [u8] {
  steps_left = step_count - steps_taken
  boards = "|_".repeat(steps_taken) + "|@" + "|_".repeat(steps_left) + "| crib    "
  boards + if steps_left == 0 { "[Enter: lay the child down]" } else { "[Enter: take a step]" }
}
