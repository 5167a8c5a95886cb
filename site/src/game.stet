// The round that's being played.
import router
import ./rules/code { Code }
import ./rules/deal { Level, Seed }
import ./rules/marks { Marks, Sheet, Square }
import ./rules/question { Question }
import ./rules/round { Round }
import ./rules/yard { Place }

pub var current = first_round()

pub live yard = @current.deal.yard

// The ways that the player could still believe in.
pub live open = @current.open()

pub var has_helper = true
var pencilled = Marks()

// Without the helper, the notebook leaves the answers for the player to work through.
pub live sheet = Sheet {
  ways: if @has_helper { @open } else { @current.open_by_eye() },
  marks: @pencilled,
}

pub fn set_helper(is_on: Bool) { @has_helper = is_on }

pub fn toggle_placed(square: Square) { @pencilled.toggle_placed(square) }

pub fn toggle_crossed(square: Square) { @pencilled.toggle_crossed(square) }

pub fn ask(question: Question) { @current.ask(question) }

pub fn peek(place: Place) { @current.peek(place) }

fn first_round() -> Round {
  linked = code.parse(router.query("round") else "") else return random_round(:noon)
  Round(deal.deal(linked.level, linked.seed) else return random_round(linked.level))
}

fn random_round(level: Level) -> Round {
  loop {
    if deal.deal(level, Random.below(1_000_000)) is some(dealt) { return Round(dealt) }
  }
}
