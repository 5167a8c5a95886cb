// A round as it's kept over a reload. Only the player's moves are saved, and they're played again
// through the rules, so no saved text can put a false answer in a child's mouth.
import json { Json }
import ./deal { Deal }
import ./marks { Marks, Square }
import ./move { Move }
import ./round { Round }
import ./way { Way }

// All that the player has made of a round. `was_helped` is whether the helper or a hint has done
// any of their reasoning.
pub data Play { round: Round, marks: Marks, has_helper: Bool, was_helped: Bool }

pub data Saved {
  code: Text = "",
  moves: List<Move> = [],
  called: Way? = none,
  placed: List<Square> = [],
  crossed: List<Square> = [],
  has_helper: Bool? = none,
  was_helped: Bool = false,
}

pub Saved is Json

pub fn Saved.of(play: Play) -> Saved {
  Saved {
    code: play.round.code().text(),
    moves: play.round.known.turns.map(turn => turn.event.move()),
    called: play.round.known.called,
    placed: play.marks.placed,
    crossed: play.marks.crossed,
    has_helper: play.has_helper,
    was_helped: play.was_helped,
  }
}

// `wants_helper` sets the switch if the save doesn't, as a blank one or an early release's doesn't.
pub fn Saved.restore(self, deal: Deal, wants_helper: Bool) -> Play {
  Play {
    round: @replay(deal),
    marks: @marks(),
    has_helper: @has_helper else wants_helper,
    was_helped: @was_helped,
  }
}

fn Saved.replay(self, deal: Deal) -> Round {
  var round = Round(deal)
  for move in @moves { round.make(move) }
  if @called is some(guess) { round.call(guess) }
  round
}

fn Saved.marks(self) -> Marks {
  var marks = Marks()
  for square in @placed { marks.toggle_placed(square) }
  for square in @crossed { marks.toggle_crossed(square) }
  marks
}
