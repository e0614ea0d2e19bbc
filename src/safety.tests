// The child is always safe. No test can tell what a line means, so these go by its words. A line
// that speaks of the child, or of harm, has to be in harmless_lines.txt, where someone has read it.
// A line that speaks of both is refused, whoever has read it. Nobody hears commas in a song, so a
// line of verse is read without them, and any pet name in it may be the child.
import ./excuses
import ./helpers { floor_messages, floor_words }
import ./names
import ./replies
import ./sections
import ./stages { Stage }
import ./story
import ./verse

// In the verse, "you" is the child. In the prose, it's the parent.
type Voice = verse | prose

const harmless_file: [u8] = embed "../test/harmless_lines.txt"
const harmless_lines: List<Text> = sections.parse(harmless_file).values().flat_map(lines => lines)

fn set_of(list: Str) -> Set<Text> { Set.of(list.words().map(word => "{word}")) }

const child_words = set_of("""
  child children baby babies kid kids toddler toddlers infant tot boy girl son daughter
  crib cot cradle mattress blanket bottle diaper pacifier thumb
  """)

const sung_child_words = set_of("you your yours yourself us")

// The narrator mostly knows the child as "a warm head" or "one small ear".
const told_child_words = set_of("""
  small little tiny head ear eyelid eyebrow fist mouth he she him her his
  """)

// These speak of the child, unless they only address it, as in "hush, my darling, hush".
const endearments = set_of("""
  dear love pet lamb lambkin darling sweetheart pumpkin poppet dumpling treasure angel button
  precious
  """)

const harm_words = set_of("""
  eat eats eating eaten ate bite bites biting chew chews swallow swallows devour devours gobble
  hungry snack teeth claws grab grabs snatch snatches steal steals stolen kidnap drag drags
  hurt hurts harm harms hit hits slap shake shaking crush cut cuts stab bleed blood bones
  kill kills die dies dead death dying alive grave bury buried
  drop drops dropped fall falls falling fell choke chokes smother drown drowns burn burns fire
  hang hangs hanging hanged hung dangle dangles dangling strangle strangles strangling
  knife gun drill nails poison pills gin wine rum brandy whiskey beer sav
  cry cries scream screams afraid scared danger monster hate hates
  """)

fn words_in(line: Str) -> List<Text> {
  line.lower_ascii()
    .split_in(ascii_set_where(byte => not byte.is_letter()))
    .filter_map(word => if word.is_empty() { none } else { "{word}" })
}

fn speaks_of_child(line: Str, voice: Voice) -> Bool {
  words = Set.of(words_in(line))
  words.has_any(child_words) or match voice {
    :verse => words.has_any(sung_child_words) or line.split_in(clause_ends).any(is_about_a_darling)
    :prose => words.has_any(told_child_words) or words.any(word => is_a_pet_name(word))
  }
}

// The narrator and the floor never address the child, so any endearment of theirs speaks of the
// child. They only use "love" as a verb.
fn is_a_pet_name(word: Str) -> Bool { endearments.has(word) and word != "love" }

const clause_ends = ascii_set(",.:;!?")

fn is_about_a_darling(clause: Str) -> Bool {
  words = words_in(clause).filter(word => word != "my" and word != "little")
  words.size > 1 and words.any(word => endearments.has(word))
}

fn speaks_of_harm(line: Str) -> Bool { words_in(line).any(word => harm_words.has(word)) }

// Sung aloud, a pet name that only addresses the child can be heard as the object of its line.
fn may_mean_child(line: Str, voice: Voice) -> Bool {
  speaks_of_child(line, voice)
    or (voice == :verse and words_in(line).any(word => names.pet_names.has(word)))
}

fn needs_reading(line: Str, voice: Voice) -> Bool {
  may_mean_child(line, voice) or speaks_of_harm(line)
}

fn is_a_threat(line: Str, voice: Voice) -> Bool {
  speaks_of_child(line, voice) and speaks_of_harm(line)
}

fn lines_of(file_name: Str) -> List<Text> {
  sections.load(file_name).values().flat_map(lines => lines)
}

fn all_lines(voice: Voice) -> List<Text> {
  match voice {
    :verse => ["excuses.txt", "replies.txt", "fillers.txt"]
      .flat_map(file_name => lines_of(file_name))
      .map(line => line.replace(",", ""))
    :prose => lines_of("narration.txt") + lines_of("aftermaths.txt") + fixed_prose()
  }
}

// The narrator's words that are in story.stet, and not in the songbook.
fn fixed_prose() -> List<Text> {
  from_songbook = lines_of("narration.txt") + lines_of("aftermaths.txt")
  var fixed = Set<Text>()
  for line in story.pages(0).join("\n").lines() {
    is_sung_or_said = line.starts_with(" ")
    if is_sung_or_said or from_songbook.any(known => line.starts_with(known)) { continue }

    // The drawing of the hall and the numbers change from night to night.
    fixed.add(line.split_in(ascii_set("|_@0123456789")).join(" ").words().list().join(" "))
  }

  fixed.keys()
}

test "threats are recognized" {
  expect is_a_threat("and the floor will eat you, dear, as soon as you sleep.", :verse)
  expect is_a_threat("and the bottle I'm warming for later is gin.", :verse)
  expect is_a_threat("and the floor wants to swallow my darling tonight.", :verse)
  expect is_a_threat("You very nearly drop the child.", :prose)
  expect is_a_threat("Something bites one small ear.", :prose)
  expect is_a_threat("The floor swallows your darling.", :prose)
}

test "a veiled threat needs reading, and so does any pet name" {
  expect needs_reading("and the thing in the crawl space is coming for you.", :verse)
  expect needs_reading("and the floor has its eye on my sweet little lamb.", :verse)
  expect needs_reading("If the floor wants a word, dear, I think it's with YOU,", :verse)
  expect needs_reading("The crib is empty.", :prose)
  expect needs_reading("Something under the floor reaches up for your darling.", :prose)
  expect needs_reading("and I'm leaving, my dove, at the side of the road.", :verse)
  expect not needs_reading("and the river is sleepy and taking it slow.", :verse)
}

// This drill is a rehearsal, and can't be heard as the tool or the verb.
const only_a_drill = "and it's only a drill dear it's only a test."

test "no line speaks of both the child and harm" {
  voice = each(Voice.all)
  grim = all_lines(voice).filter(line => speaks_of_harm(line) and line != only_a_drill)
  expect grim.filter(line => may_mean_child(line, voice)) == []
}

test "every line about the child or about harm has been read, and is in harmless_lines.txt" {
  voice = each(Voice.all)
  unread = all_lines(voice).filter(line => not harmless_lines.has(line))
  expect unread.filter(line => needs_reading(line, voice)) == []
}

test "harmless_lines.txt has only lines that are in use and need reading" {
  needed = Voice.all.flat_map(voice => all_lines(voice).filter(line => needs_reading(line, voice)))
  expect harmless_lines.filter(line => not needed.has(line)) == []
}

// Two harmless lines can make a threat between them, and so can a harmless excuse and its creak.
test "no couplet that the parent could sing speaks of both the child and harm" {
  set_time_limit(120s)
  stage = each(Stage.all)
  scapegoat = each(excuses.scapegoats)
  var threats = List<Text>()
  for creak in floor_words() {
    answers = replies.choices(creak, stage)
    for excuse in excuses.choices(creak, stage, scapegoat).flat_map(one => one.wordings) {
      couplets = answers.map(reply => "{excuse} {reply}")
      threats.append(couplets.filter(couplet => is_a_threat(couplet, :verse)))
    }
  }

  expect threats == []
}

test "no couplet that's printed on these nights is a threat" {
  night = story.pages(each(232, 283, 375, 1464))
  for page in night[1..night.size - 1] {
    sung = page.lines().filter(line => line.starts_with(" ")).join("")
    expect not is_a_threat(sung, :verse)
  }
}

// An excuse that suits any creak is read without one, but it may be sung with YOU. So it has to
// quote the creak, as in "the pipes often say YOU", and not use it, as in "they've moved on to
// YOU".
const quoting_lead_ins: List<Text> = [
  "say", "says", "said", "sing", "sang", "whisper", "murmur", "sighing out", "go", "went",
  "learned", "dreamed", "come out as", "the word", "word for it's", "is just", "name is",
  "password is", "line is", "down is", "Tomorrow is", "set it to", "soft little", "star is called",
  "last, sleepy", "Lesser Brown", "least of all", "Who cares?", "something, and", "la la", "E,",
  "lullaby,",
]

test "an excuse that suits any creak only quotes it" {
  stage = each(Stage.all)
  lines = excuses.choices("YOU", stage, "pipes")
    .filter(excuse => not excuse.is_tailored())
    .flat_map(excuse => excuse.wordings)
  expect not lines.is_empty()
  expect lines.filter(line => not quoting_lead_ins.any(lead => line.ends_with("{lead} YOU,"))) == []
}

// Any creak may be sung straight to the child, with none of its message around it. So each of these
// has been read alone, in "Oh rock-a-bye Rosie the trees have said" and in "Lie still little Rosie
// the drains just said". Read a new one there before you add it.
const harmless_creaks = set_of("""
  A AGAIN AND AT ATE BACK BE BED BEST BIN BIT BLUE BREAD BUN BY CARE CAT CHAIR CHEAP CHEESE CLOCK
  COAT DEMAND DID DISCUSS DO DOOR DRAWER EAT FEE FEET FIT FOR FOUR GLOVE GO GOODBYE GUEST HAT HATE
  HAVE HID IN IS IT JUNE KEEP KEY KNOW LAST LATE LENT LID LOT LOVE MAT MAY MICE MOP MORE MUG NEW
  NICE NIGHT NOON NOT OF ONE OR OTHER OUT OWE PAY PEN PIE PLEASE QUITE RATE RECEIPT RED REMOTE RENT
  REQUEST RICE RUG SAID SAY SHED SHOE SLEEP SLIPPER SLOP SO SOCK SOON SPARE SPILL SPOON STILL SWEEP
  TEN THAT THE THREE TO TONIGHT TUNE TWO UNTIL US VEST VOTE WE WEAR WHEN WILL WORE YOU YOUR
  """)

test "every word that the floor can say has been read as it's sung to the child" {
  expect floor_words().filter(creak => not harmless_creaks.has(creak)) == []
}

// NOTES.md allows these three.
test "the floor has no word for harm but EAT, ATE and HATE, whoever has read it" {
  expect floor_words().filter(creak => speaks_of_harm(creak)).sorted() == ["ATE", "EAT", "HATE"]
}

// The floor is talking to the parent, but the child hears it and repeats it.
fn is_petty(words: [Text]) -> Bool {
  for index, word in words {
    if speaks_of_child(word, :prose) { return false }
    if word == "YOU" and index > 0 and not may_come_before_you.has(words[index - 1]) {
      return false
    }
  }

  true
}

// After most of these, YOU is a subject. The house does nothing to anyone, except not love them.
const may_come_before_you = set_of("WHEN DO DID KNOW SAID QUITE LOVE")

test "a house that's after someone isn't petty" {
  sentence = each(
    "WE WILL EAT YOU TONIGHT",
    "WE WILL BE BACK FOR YOU",
    "WE HAVE YOUR OTHER BABY",
    "WE WILL KEEP YOUR DARLING",
  )
  expect not is_petty(verse.words(sentence))
}

test "the floor never speaks of the child, and is after nobody" {
  expect floor_messages().filter(message => not is_petty(message.words)) == []
}
