// Composes the lullaby: a couplet for each of the floor's words.
import random { Rng }
import ./couplets { Couplet }
import ./excuses
import ./fillers
import ./heard { Heard }
import ./replies
import ./stages { Stage }

// An excuse that was written for one word is usually the better joke, but not on every night.
const tailored_chance = 0.7

// Remembers what has been sung, so that nothing is sung twice.
type Parent { scapegoat: Text, used: Set<Text> = Set() }

// Takes the lines of the week's earlier nights, and only sings one again if it has nothing else.
pub fn compose(creaks: [Text], heard: Heard, edit rng: Rng) -> List<Couplet> {
  claim is_lullaby_for(result, creaks)

  scapegoat = rng.choice(fillers.scapegoats) else panic("there's nothing to blame")

  // `scapegoat` moves into the parent, so the invariants need another name to say that it never
  // changes. This is only for the proof, and copies nothing at run time.
  spec blamed = scapegoat
  var parent = Parent { scapegoat }, song = List<Couplet>()
  for step, creak in creaks {
    invariant song.size == step and parent.scapegoat == blamed
    invariant every done, couplet in song {
      couplet.creak == creaks[done] and suits_step(couplet, done, creaks.size, blamed)
    }

    invariant every couplet in song {
      parent.used.has(couplet.excuse) and parent.used.has(couplet.reply)
    }

    invariant repeats_no_line(song)

    stage = stages.at_step(step, creaks.size)
    excuse = parent.next_excuse(creak, stage, heard, edit rng)
    reply = parent.next_reply(creak, stage, heard, edit rng)
    song.push(Couplet.of(creak, excuse, reply) else panic("not a couplet: {excuse} / {reply}"))
  }

  song
}

// A couplet for each creak, in order and from the right stage, with one scapegoat and no repeats.
pub spec fn is_lullaby_for(song: [Couplet], creaks: [Text]) -> Bool {
  song.size == creaks.size
    and (every step, couplet in song { couplet.creak == creaks[step] })
    and repeats_no_line(song)
    and any scapegoat in fillers.scapegoats {
      every step, couplet in song { suits_step(couplet, step, song.size, scapegoat) }
    }
}

spec fn repeats_no_line(song: [Couplet]) -> Bool {
  every step, one in song {
    every other_step, other in song {
      one.excuse != other.reply
        and (step == other_step or (one.excuse != other.excuse and one.reply != other.reply))
    }
  }
}

// Whether both lines come from the stage of the hall that this step is in.
spec fn suits_step(couplet: Couplet, step: Size, step_count: Size, scapegoat: Str) -> Bool {
  if step >= step_count { return false }
  stage = stages.at_step(step, step_count)
  excuses.is_of_stage(couplet.excuse, couplet.creak, stage, scapegoat)
    and replies.is_of_stage(couplet.reply, stage)
}

// Two patterns could share a wording, so the line is remembered as well as its pattern.
fn Parent.next_excuse(edit self, creak: Str, stage: Stage, heard: Heard, edit rng: Rng) -> Text {
  claim excuses.is_of_stage(result, creak, stage, @scapegoat) and @scapegoat == old @scapegoat
  claim is_newly_used(result, old @used, @used)

  // A line from earlier in the week comes back only if every excuse has been heard or used.
  claim if heard.has(result) {
    every excuse in excuses.choices(creak, stage, @scapegoat) {
      (old @used).has(excuse.pattern)
        or any line in excuse.wordings { heard.has(line) or (old @used).has(line) }
    }
  }

  unused = excuses.choices(creak, stage, @scapegoat).filter(
    excuse => not @used.has(excuse.pattern) and not excuse.wordings.any(line => @used.has(line))
  )
  fresh = unused.filter(excuse => not excuse.wordings.any(line => heard.has(line)))
  best = if fresh.is_empty() { unused } else { fresh }
  wants_tailored = best.any(excuse => excuse.is_tailored())
    and (rng.chance(tailored_chance) or best.all(excuse => excuse.is_tailored()))
  chosen = rng.choice(best.filter(excuse => excuse.is_tailored() == wants_tailored))
    else panic("out of excuses for {creak}")

  // Without this step, the proof that the line is of its stage needs the prover's longer search.
  prove every wording in chosen.wordings { excuses.is_of_stage(wording, creak, stage, @scapegoat) }

  line = rng.choice(chosen.wordings) else panic("an excuse has no wording")
  @used.add(chosen.pattern)
  @used.add(line)
  line
}

fn Parent.next_reply(edit self, creak: Str, stage: Stage, heard: Heard, edit rng: Rng) -> Text {
  claim replies.is_of_stage(result, stage) and @scapegoat == old @scapegoat
  claim is_newly_used(result, old @used, @used)
  claim if heard.has(result) {
    every line in replies.choices(creak, stage) { heard.has(line) or (old @used).has(line) }
  }

  unused = replies.choices(creak, stage).filter(line => not @used.has(line))
  fresh = unused.filter(line => not heard.has(line))
  chosen = rng.choice(if fresh.is_empty() { unused } else { fresh })
    else panic("out of rhymes for {creak}")
  @used.add(chosen)
  chosen
}

spec fn is_newly_used(line: Str, before: Set<Text>, after: Set<Text>) -> Bool {
  not before.has(line) and after.has(line) and every earlier in before { after.has(earlier) }
}
