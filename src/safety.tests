// The child is always safe. No test can tell what a line means, so these go by its words: a threat
// is whatever has both the child and a word for harm. What counts as the child depends on what's
// being judged.
//
// - A line is judged by `line_may_mean_child`. Nobody hears commas in a song, so in verse any pet
//   name may be the child. A line that has just the child, or just harm, has to be in
//   harmless_lines.txt, where someone has read it. One with both is always refused.
// - A couplet, with its creak filled in, is judged by `couplet_is_about_child`. There a pet name
//   that only addresses the child doesn't count, or "Lie still, little angel" could never quote
//   EAT. Each of its lines has already passed the stricter judgment above.
// - A creak may be sung straight to the child, so it's judged alone, for harm. The message that the
//   creaks make is said to the parent, so it's judged as prose, and may never mention the child.
import ./excuses
import ./fillers
import ./helpers {
  floor_messages, floor_words, lines_of, lines_of_prose, songbook_lines, step_pages,
}
import ./replies
import ./sections
import ./stages { Stage }
import ./story
import ./verse

// In the verse, "you" is the child. In the prose, it's the parent.
type Voice = verse | prose

const harmless_file: [u8] = embed "../test/harmless_lines.txt"
const harmless_lines: List<Text> = lines_of(sections.parse(harmless_file))

fn set_of(list: Str) -> Set<Text> { Set.of(list.words().map(word => "{word}")) }

const child_words = set_of("""
  child children baby babies kid kids toddler toddlers infant tot boy girl son daughter
  crib cot cradle mattress blanket bottle diaper pacifier thumb
  """)

const sung_child_words = set_of("you your yours yourself us")

// The narrator mostly knows the child as "a warm head" or "one small ear".
const told_child_words = set_of("""
  small little tiny head ear eyelid eyebrow fist mouth he she him her his
  """)

// These tests keep their own list of pet names, as a second opinion on fillers.txt. It leaves out
// the three below, which the verse also has for other things. Otherwise "sweet dreams" would make a
// couplet about the child. A line of verse is judged by both lists.
const clear_pet_names = set_of("""
  dear love pet lamb lambkin darling sweetheart pumpkin poppet dumpling treasure angel button
  precious
  """)

test "the only pet names that aren't clear ones are sweet, dove and bunny" {
  expect fillers.pet_names == clear_pet_names.union(set_of("sweet dove bunny"))
}

const harm_words = set_of("""
  eat eats eating eaten ate bite bites biting chew chews swallow swallows devour devours gobble
  hungry snack teeth claws grab grabs snatch snatches steal steals stolen kidnap drag drags
  hurt hurts harm harms hit hits slap shake shaking crush cut cuts stab bleed blood bones
  kill kills die dies dead death dying alive grave bury buried
  drop drops dropped fall falls falling fell choke chokes smother drown drowns burn burns fire
  hang hangs hanging hanged hung dangle dangles dangling strangle strangles strangling
  knife gun drill nails poison pills gin wine rum brandy whiskey beer sav
  cry cries scream screams afraid scared danger monster hate hates
  """)

fn words_in(line: Str) -> List<Text> {
  line.lower_ascii()
    .split_in(ascii_set_where(byte => not byte.is_letter()))
    .filter_map(word => if word.is_empty() { none } else { "{word}" })
}

fn speaks_of_harm(text: Str) -> Bool { words_in(text).any(word => harm_words.has(word)) }

fn line_may_mean_child(line: Str, voice: Voice) -> Bool {
  words_in(line).any(
    word => child_words.has(word) or match voice {
      :verse =>
        sung_child_words.has(word) or clear_pet_names.has(word) or fillers.pet_names.has(word)

      // The narrator and the floor never address the child, and only use "love" as a verb.
      :prose => told_child_words.has(word) or (clear_pet_names.has(word) and word != "love")
    }
  )
}

fn line_needs_reading(line: Str, voice: Voice) -> Bool {
  line_may_mean_child(line, voice) or speaks_of_harm(line)
}

fn line_is_a_threat(line: Str, voice: Voice) -> Bool {
  line_may_mean_child(line, voice) and speaks_of_harm(line)
}

fn couplet_is_about_child(couplet: Str) -> Bool {
  words_in(couplet).any(word => child_words.has(word) or sung_child_words.has(word))
    or couplet.split_in(clause_ends).any(is_about_a_pet_name)
}

const clause_ends = ascii_set(",.:;!?")

// A pet name with a clause to itself, as in "hush, my darling, hush", only addresses the child.
fn is_about_a_pet_name(clause: Str) -> Bool {
  words = words_in(clause).filter(word => word != "my" and word != "little")
  words.size > 1 and words.any(word => clear_pet_names.has(word))
}

fn couplet_is_a_threat(couplet: Str) -> Bool {
  couplet_is_about_child(couplet) and speaks_of_harm(couplet)
}

fn all_lines(voice: Voice) -> List<Text> {
  match voice {
    :verse => ["excuses.txt", "replies.txt", "fillers.txt"]
      .flat_map(file_name => songbook_lines(file_name))
      .map(line => line.replace(",", ""))
    :prose => lines_of_prose() + fixed_prose()
  }
}

// The narrator's words that are in story.stet, and not in the songbook.
fn fixed_prose() -> List<Text> {
  from_songbook = lines_of_prose()
  var fixed = Set<Text>()
  for line in story.pages(0).join("\n").lines() {
    is_sung_or_said = line.starts_with(" ")
    if is_sung_or_said or from_songbook.any(known => line.starts_with(known)) { continue }

    // The drawing of the hall and the numbers change from night to night.
    fixed.add(line.split_in(ascii_set("|_@0123456789")).join(" ").words().list().join(" "))
  }

  fixed.keys()
}

test "a sung threat is recognized, as a line and in a couplet" {
  threat = each(
    "and the floor will eat you, dear, as soon as you sleep.",
    "and the bottle I'm warming for later is gin.",
    "and the floor wants to swallow my darling tonight.",
  )
  expect line_is_a_threat(threat, :verse) and couplet_is_a_threat(threat)
}

test "a narrated threat is recognized" {
  expect line_is_a_threat("You very nearly drop the child.", :prose)
  expect line_is_a_threat("Something bites one small ear.", :prose)
  expect line_is_a_threat("The floor swallows your darling.", :prose)
}

test "a pet name that only addresses the child counts in a line, and not in a couplet" {
  expect line_is_a_threat("and I'm hanging, my poppet, by one cozy thread.", :verse)
  expect not couplet_is_a_threat(
    "Lie still, little angel, the geese just said EAT, and that shape in the corner is mostly a sheet."
  )
}

test "a veiled threat needs reading, and so does any pet name" {
  expect line_needs_reading("and the thing in the crawl space is coming for you.", :verse)
  expect line_needs_reading("and the floor has its eye on my sweet little lamb.", :verse)
  expect line_needs_reading("If the floor wants a word, dear, I think it's with YOU,", :verse)
  expect line_needs_reading("The crib is empty.", :prose)
  expect line_needs_reading("Something under the floor reaches up for your darling.", :prose)
  expect line_needs_reading("and I'm leaving, my dove, at the side of the road.", :verse)
  expect not line_needs_reading("and the river is sleepy and taking it slow.", :verse)
}

// This drill is a rehearsal, and can't be heard as the tool or the verb.
const only_a_drill = "and it's only a drill dear it's only a test."

test "no line speaks of both the child and harm" {
  voice = each(Voice.all)
  lines = all_lines(voice).filter(line => line != only_a_drill)
  expect lines.filter(line => line_is_a_threat(line, voice)) == []
}

test "every line about the child or about harm has been read, and is in harmless_lines.txt" {
  voice = each(Voice.all)
  unread = all_lines(voice).filter(line => not harmless_lines.has(line))
  expect unread.filter(line => line_needs_reading(line, voice)) == []
}

test "harmless_lines.txt has only lines that are in use and need reading" {
  needed =
    Voice.all.flat_map(voice => all_lines(voice).filter(line => line_needs_reading(line, voice)))
  expect harmless_lines.filter(line => not needed.has(line)) == []
}

// Two harmless lines can make a threat between them, and so can a harmless excuse and its creak.
test "no couplet that the parent could sing speaks of both the child and harm" {
  set_time_limit(120s)
  stage = each(Stage.all)
  scapegoat = each(fillers.scapegoats)
  var threats = List<Text>()
  for creak in floor_words() {
    answers = replies.choices(creak, stage)
    for excuse in excuses.choices(creak, stage, scapegoat).flat_map(one => one.wordings) {
      couplets = answers.map(reply => "{excuse} {reply}")
      threats.append(couplets.filter(couplet => couplet_is_a_threat(couplet)))
    }
  }

  expect threats == []
}

// The test above goes by the songbook, and this one by what's printed. Each of these seeds once
// made a threat from lines that were harmless alone: "your real name is EAT" (1464), "you dear
// little HATE" (375), and an excuse with "you" in it before "I'm coming back later with nails"
// (232, 283).
test "no couplet that's printed on these nights is a threat" {
  for step in step_pages(story.pages(each(232, 283, 375, 1464))) {
    expect not couplet_is_a_threat("{step.excuse} {step.reply}")
  }
}

// An excuse that suits any creak is read without one, but it may be sung with YOU. So it has to
// quote the creak, as in "the pipes often say YOU", and not use it, as in "they've moved on to
// YOU".
const quoting_lead_ins: List<Text> = [
  "say", "says", "said", "sing", "sang", "whisper", "murmur", "sighing out", "go", "went",
  "learned", "dreamed", "come out as", "the word", "word for it's", "is just", "name is",
  "password is", "line is", "down is", "Tomorrow is", "set it to", "soft little", "star is called",
  "last, sleepy", "Lesser Brown", "least of all", "Who cares?", "something, and", "la la", "E,",
  "lullaby,",
]

test "an excuse that suits any creak only quotes it" {
  stage = each(Stage.all)
  lines = excuses.choices("YOU", stage, "pipes")
    .filter(excuse => not excuse.is_tailored())
    .flat_map(excuse => excuse.wordings)
  expect not lines.is_empty()
  expect lines.filter(line => not quoting_lead_ins.any(lead => line.ends_with("{lead} YOU,"))) == []
}

// Any creak may be sung straight to the child, with none of its message around it. So each of these
// has been read alone, in "Oh rock-a-bye Rosie the trees have said" and in "Lie still little Rosie
// the drains just said". Read a new one there before you add it.
const harmless_creaks = set_of("""
  A AGAIN AND AT ATE BACK BE BED BEST BIN BIT BLUE BREAD BUN BY CARE CAT CHAIR CHEAP CHEESE CLOCK
  COAT DEMAND DID DISCUSS DO DOOR DRAWER EAT FEE FEET FIT FOR FOUR GLOVE GO GOODBYE GUEST HAT HATE
  HAVE HID IN IS IT JUNE KEEP KEY KNOW LAST LATE LENT LID LOT LOVE MAT MAY MICE MOP MORE MUG NEW
  NICE NIGHT NOON NOT OF ONE OR OTHER OUT OWE PAY PEN PIE PLEASE QUITE RATE RECEIPT RED REMOTE RENT
  REQUEST RICE RUG SAID SAY SHED SHOE SLEEP SLIPPER SLOP SO SOCK SOON SPARE SPILL SPOON STILL SWEEP
  TEN THAT THE THREE TO TONIGHT TUNE TWO UNTIL US VEST VOTE WE WEAR WHEN WILL WORE YOU YOUR
  """)

test "every word that the floor can say has been read as it's sung to the child" {
  expect floor_words().filter(creak => not harmless_creaks.has(creak)) == []
}

// NOTES.md allows these three.
test "the floor has no word for harm but EAT, ATE and HATE, whoever has read it" {
  expect floor_words().filter(creak => speaks_of_harm(creak)).sorted() == ["ATE", "EAT", "HATE"]
}

// The floor is talking to the parent, but the child hears it and repeats it.
fn is_petty(words: [Text]) -> Bool {
  for index, word in words {
    if line_may_mean_child(word, :prose) { return false }
    if word == "YOU" and index > 0 and not may_come_before_you.has(words[index - 1]) {
      return false
    }
  }

  true
}

// After most of these, YOU is a subject. The house does nothing to anyone, except not love them.
const may_come_before_you = set_of("WHEN DO DID KNOW SAID QUITE LOVE")

test "a house that's after someone isn't petty" {
  sentence = each(
    "WE WILL EAT YOU TONIGHT",
    "WE WILL BE BACK FOR YOU",
    "WE HAVE YOUR OTHER BABY",
    "WE WILL KEEP YOUR DARLING",
  )
  expect not is_petty(verse.words(sentence))
}

test "the floor never speaks of the child, and is after nobody" {
  expect floor_messages().filter(message => not is_petty(message.words)) == []
}
