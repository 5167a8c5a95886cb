// Looking back on a round that's over.
import ./game
import ./rules/hindsight
import ./rules/question { Question }
import ./rules/talk { Talk }
import ./rules/yard { Child }
import ./words

// The child whose head the player is looking into.
pub var child = Child.ada

// It's empty until the round is over, since nothing needs it before then.
pub live moments: List<Talk> = if game.known.is_over() { hindsight.moments(game.known) } else { [] }

pub fn choose(chosen: Child) { @child = chosen }

pub fn explanation(turn: Int, question: Question) -> Text? {
  dealt = try game.revealed
  so_far = try @moments.slice(0, turn + 1)
  words.explaining(hindsight.reason(so_far, question, dealt.truth), question, game.yard)
}
