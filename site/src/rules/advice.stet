// What the page can tell a player about where they stand.
import ./known { Known }
import ./marks { Sheet, Square }
import ./question { Question }
import ./seeker

pub type Advice = begin | carry_on | misfit(turn: Int) | settled | last_call | stuck

// Only the helper says that a placement is wrong, since that follows from the answers.
pub fn advise(known: Known, sheet: Sheet, has_helper: Bool) -> Advice {
  if has_helper
      and known.turns.find_where(turn => sheet.fitting(turn.open).is_empty()) is some(turn) {
    return :misfit(turn)
  }

  if known.open().size == 1 { return :settled }
  if not known.can_ask() { return :last_call }
  if hint(known) is none { return :stuck }
  if known.turns.is_empty() { :begin } else { :carry_on }
}

pub fn hint(known: Known) -> Question? {
  if known.can_ask() { seeker.best_question(known.talk, known.open()) } else { none }
}

// The answer that a question is bound to get, if it's the same in every open way.
pub fn foreseen_answer(known: Known, question: Question) -> Bool? {
  claim if result is some(knew) {
    every way in known.open() { knew == known.talk.answer(question, way) }
  }

  open = known.open()
  knew = known.talk.answer(question, open[0])
  if open.all(way => known.talk.answer(question, way) == knew) { knew } else { none }
}

// The turn that took away the last way with this child in this place.
pub fn turn_ruling_out(known: Known, square: Square) -> Int? {
  if not known.open_after(0).any(way => square.holds_in(way)) { return none }
  known.turns.find_where(turn => not turn.open.any(way => square.holds_in(way)))
}
