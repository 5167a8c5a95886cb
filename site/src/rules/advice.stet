// What the page can tell a player about where they stand.
import ./marks { Sheet, Square }
import ./question { Question }
import ./round { Round }
import ./seeker

pub type Advice = begin | carry_on | misfit(turn: Int) | settled | last_call | stuck

// Only the helper says that a placement is wrong, since that follows from the answers.
pub fn advise(round: Round, sheet: Sheet, has_helper: Bool) -> Advice {
  if has_helper
      and round.turns.find_where(turn => sheet.fitting(turn.open).is_empty()) is some(turn) {
    return :misfit(turn)
  }

  if round.open().size == 1 { return :settled }
  if not round.can_ask() { return :last_call }
  if hint(round) is none { return :stuck }
  if round.turns.is_empty() { :begin } else { :carry_on }
}

pub fn hint(round: Round) -> Question? {
  if round.can_ask() { seeker.best_question(round.talk, round.open()) } else { none }
}

// The answer that a question is bound to get, if it's the same in every open way.
pub fn foreseen_answer(round: Round, question: Question) -> Bool? {
  claim if result is some(knew) { knew == round.talk.answer(question, round.deal.truth) }

  open = round.open()
  knew = round.talk.answer(question, open[0])
  if open.all(way => round.talk.answer(question, way) == knew) { knew } else { none }
}

// The turn that took away the last way with this child in this place.
pub fn turn_ruling_out(round: Round, square: Square) -> Int? {
  if not round.open_after(0).any(way => square.holds_in(way)) { return none }
  round.turns.find_where(turn => not turn.open.any(way => square.holds_in(way)))
}
