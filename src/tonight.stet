// The next night of a feud: what's printed, and what's written down.
import random
import ./couplets { Couplet }
import ./diary { Diary }
import ./feud
import ./heard { Heard }
import ./messages { Message }
import ./names { Name }
import ./song
import ./story
import ./title

pub data Night { heading: Text, message: Message, pages: List<Text>, diary_after: Text }

// With no ports to use, this gives the same night for the same diary and name.
pub fn plan(so_far: Diary, name: Name? = none) -> Night uses nothing {
  // The pages and the diary have the same couplets, for the same message and name.
  claim any move: feud.Move {
    any sung: List<Couplet> {
      feud.is_in_turn(so_far.moves, move)
        and song.is_lullaby_for(sung, move.message.words)
        and story.is_telling(result.pages, top_lines(so_far), sung, move.message, name)
        and result.diary_after == so_far.with_night(sung, move.message, name)
    }
  }

  claim result.diary_after.starts_with(so_far.text)

  var rng = random.stream(so_far.number, so_far.moves.size)
  message = feud.next_move(so_far.number, so_far.moves, edit rng).message
  lullaby = song.compose(message.words, Heard.of(so_far.sung_this_week), edit rng)
  Night {
    heading: feud.heading(so_far.moves.size),
    message,
    pages: story.tell(top_lines(so_far), lullaby, message, name, rng),
    diary_after: so_far.with_night(lullaby, message, name),
  }
}

fn top_lines(so_far: Diary) -> Text {
  first_line = "{title.of(so_far.number)}, {feud.heading(so_far.moves.size)}"
  last_night = so_far.moves.last() else return first_line
  "{first_line}\nLast night the floor said: {last_night.message.sentence()}"
}
