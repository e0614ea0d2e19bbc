// Composes the lullaby: a couplet for each of the floor's words.
import random { Rng }
import ./couplets { Couplet }
import ./excuses
import ./replies
import ./stages { Stage }

// An excuse that was written for one word is usually the better joke, but not on every night.
const tailored_chance = 0.7

// Remembers what has been sung, so that nothing is sung twice.
type Parent { scapegoat: Text, used: Set<Text> = Set() }

pub fn compose(creaks: [Text], edit rng: Rng) -> List<Couplet> {
  claim result.size == creaks.size
  claim every step, couplet in result { couplet.creak == creaks[step] }

  scapegoat = rng.choice(excuses.scapegoats) else panic("there's nothing to blame")
  var parent = Parent { scapegoat }, song = List<Couplet>()
  for step, creak in creaks {
    stage = stages.at_step(step, creaks.size)
    excuse = parent.next_excuse(creak, stage, edit rng)
    reply = parent.next_reply(creak, stage, edit rng)
    song.push(Couplet.of(creak, excuse, reply) else panic("not a couplet: {excuse} / {reply}"))
  }

  song
}

fn Parent.next_excuse(edit self, creak: Str, stage: Stage, edit rng: Rng) -> Text {
  fresh = excuses.choices(creak, stage, @scapegoat).filter(excuse => not @used.has(excuse.pattern))
  wants_tailored = fresh.any(excuse => excuse.is_tailored()) and rng.chance(tailored_chance)
  chosen = rng.choice(fresh.filter(excuse => excuse.is_tailored() == wants_tailored))
    else panic("out of excuses for {creak}")
  @used.add(chosen.pattern)
  rng.choice(chosen.wordings) else panic("an excuse has no wording")
}

fn Parent.next_reply(edit self, creak: Str, stage: Stage, edit rng: Rng) -> Text {
  fresh = replies.choices(creak, stage).filter(line => not @used.has(line))
  chosen = rng.choice(fresh) else panic("out of rhymes for {creak}")
  @used.add(chosen)
  chosen
}
