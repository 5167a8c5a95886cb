// The round that's being played.
import router
import ./rules/code { Code }
import ./rules/deal { Level, Seed }
import ./rules/marks { Marks, Sheet, Square }
import ./rules/question { Question }
import ./rules/round { Round }
import ./rules/way { Way }
import ./rules/yard { Child, Place }

pub var current = first_round()

pub live yard = @current.deal.yard

// The ways that the player could still believe in.
pub live open = @current.open()

pub var has_helper = true
var pencilled = Marks()

// Without the helper, the notebook leaves the answers for the player to work through.
pub live sheet = Sheet {
  ways: if @has_helper { @open } else { @current.open_by_eye() },
  marks: @pencilled,
}

// Whether the player has been shown anything that follows from the answers.
var was_helped = false

pub live stars = @current.stars(@was_helped)

// Where the map shows a child. It has the truth only once the round is over.
pub fn shown_place(child: Child) -> Place? {
  if @current.is_over() { @current.deal.truth.place_of(child) } else { @sheet.place_of(child) }
}

pub fn set_helper(is_on: Bool) {
  @has_helper = is_on
  note_help()
}

fn note_help() {
  if @has_helper and not @current.talk.said.is_empty() { @was_helped = true }
}

pub fn toggle_placed(square: Square) { @pencilled.toggle_placed(square) }

pub fn toggle_crossed(square: Square) { @pencilled.toggle_crossed(square) }

pub fn ask(question: Question) {
  @current.ask(question)
  note_help()
}

pub fn peek(place: Place) { @current.peek(place) }

pub fn call(guess: Way) { @current.call(guess) }

fn first_round() -> Round {
  linked = code.parse(router.query("round") else "") else return random_round(:noon)
  Round(deal.deal(linked.level, linked.seed) else return random_round(linked.level))
}

fn random_round(level: Level) -> Round {
  loop {
    if deal.deal(level, Random.below(1_000_000)) is some(dealt) { return Round(dealt) }
  }
}
