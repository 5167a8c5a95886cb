// The round that's being played.
import router
import ./rules/code { Code }
import ./rules/deal { Level, Seed }
import ./rules/question { Question }
import ./rules/round { Round }
import ./rules/yard { Place }

pub var current = first_round()

pub live yard = @current.deal.yard

// The ways that the player could still believe in.
pub live open = @current.open()

pub fn ask(question: Question) { @current.ask(question) }

pub fn peek(place: Place) { @current.peek(place) }

fn first_round() -> Round {
  linked = code.parse(router.query("round") else "") else return random_round(:noon)
  Round(deal.deal(linked.level, linked.seed) else return random_round(linked.level))
}

fn random_round(level: Level) -> Round {
  loop {
    if deal.deal(level, Random.below(1_000_000)) is some(dealt) { return Round(dealt) }
  }
}
