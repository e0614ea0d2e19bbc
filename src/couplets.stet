// Two lines that absorb a creak. Only this module can make a Couplet, so none is sung unchecked.
import ./verse

pub type Couplet { pub readonly creak: Text, pub readonly excuse: Text, pub readonly reply: Text }
  // The excuse ends on the creak, the reply rhymes with it, and both lines scan.
  claim verse.last_word(@excuse) == @creak
  claim verse.ends_in_rhyme(@reply, @creak)
  claim verse.scans(@excuse) and verse.scans(@reply)

// Returns none if the lines don't make a couplet for this creak.
pub fn Couplet.of(creak: Str, excuse: Str, reply: Str) -> Couplet? {
  claim if result is some(couplet) {
    couplet.creak == creak and couplet.excuse == excuse and couplet.reply == reply
  }

  if verse.last_word(excuse) != creak or not verse.ends_in_rhyme(reply, creak) { return none }
  if not verse.scans(excuse) or not verse.scans(reply) { return none }
  Couplet { creak, excuse, reply }
}

const pipes = "That's only the pipes, dear, they often say YOUR,"
const coat = "and that's only a coat coming in through the door."

test "the spec's couplet is a couplet" { expect Couplet.of("YOUR", pipes, coat) is not none }

test "a couplet needs its creak, its rhyme and its meter" {
  expect Couplet.of("MORE", pipes, coat) is none
  expect Couplet.of("YOUR", pipes, "and that's only a coat coming in through the gate.") is none
  expect Couplet.of("YOUR", pipes, "and that's only the door.") is none
  expect Couplet.of("YOUR", "The pipes say YOUR,", coat) is none
}
