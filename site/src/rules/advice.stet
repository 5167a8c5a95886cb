// What the page can tell a player about where they stand.
import ./known { Known }
import ./logic { knows }
import ./marks { Marks, Sheet, Square }
import ./question { Question, is_offered }
import ./splitting { is_foreseeable, worst_left }
import ./way_out { Pair, best_way_out, is_best_way_out, leads_out, no_way_out_without_learning }
import ./yard { Child }

// What the notebook's squares and the map's faces are drawn from. Without the helper, it leaves the
// answers for the player to work through.
pub fn sheet_for(known: Known, marks: Marks, has_helper: Bool) -> Sheet {
  claim result.marks == marks
  claim result.ways == if has_helper { known.open() } else { known.open_by_eye() }

  Sheet { ways: if has_helper { known.open() } else { known.open_by_eye() }, marks }
}

// Two players who have seen the same get the same sheet, whatever they've asked and been told.
pub proof fn unaided_sheet_ignores_answers(one: Known, other: Known, marks: Marks) {
  require one.talk.yard == other.talk.yard
  require one.glimpses == other.glimpses and one.peeked == other.peeked
  claim sheet_for(one, marks, false) == sheet_for(other, marks, false)
}

// Nor can a player without the helper test a placement by watching the advice.
pub proof fn unaided_advice_ignores_marks(known: Known, sheet: Sheet) {
  claim warn_of_misfit(known, sheet, false) is none
}

// In a lull the player can foresee every answer, but the children can't, since they don't know what
// the player saw, or heard in a whisper. So one answer aloud may still change the next. It's
// `way_out` if two questions could then rule out a way, and `lull` if only a longer run might.
pub type Advice =
  | begin
  | carry_on
  | misfit(turn: Int)
  | settled
  | last_call
  | way_out
  | lull
  | stuck

// This comes before any other advice. Only the helper says that a placement is wrong, since that
// follows from the answers.
pub fn warn_of_misfit(known: Known, sheet: Sheet, has_helper: Bool) -> Advice? {
  claim result is none | some(:misfit(_))

  if not has_helper { return none }
  Advice.misfit(try known.turns.find_where(turn => sheet.fitting(turn.open).is_empty()))
}

// This isn't given the marks, so that making one doesn't start the search for a way out again.
pub fn advise(known: Known) -> Advice {
  claim result is not :misfit(_)
  claim (result == :settled) == (known.open().size == 1)
  claim if result == :last_call { not known.can_ask() }
  claim if result is :stuck | :lull | :way_out | :begin | :carry_on {
    known.can_ask()
      and (result is :stuck | :lull | :way_out) == is_foreseeable(known.talk, known.open())
      and (result == :way_out) == has_way_out(known)
      and (result == :stuck) == is_dead_end(known)
  }

  if known.open().size == 1 { return :settled }
  if not known.can_ask() { return :last_call }
  if splitting.best_question(known.talk, known.open()) is none {
    can_children_learn = splitting.best_question(known.talk, known.talk.ways) is not none
    proof if not can_children_learn {
      prove every pair: Pair { not leads_out(known.talk, known.open(), pair) } by {
        no_way_out_without_learning(known.talk, known.open(), pair)
      }
    }

    if not can_children_learn or known.steps_left() <= 1 { return :stuck }
    return if hint(known) is none { :lull } else { :way_out }
  }

  if known.turns.is_empty() { :begin } else { :carry_on }
}

// The next answer can't tell the player anything, and either it's the last or it can't tell the
// children anything either.
spec fn is_dead_end(known: Known) -> Bool {
  is_foreseeable(known.talk, known.open())
    and (known.steps_left() <= 1 or is_foreseeable(known.talk, known.talk.ways))
}

// The next answer can't tell the player anything, but the one after it could, and there are steps
// left for both.
spec fn has_way_out(known: Known) -> Bool {
  is_foreseeable(known.talk, known.open())
    and known.steps_left() >= 2
    and any pair: Pair { leads_out(known.talk, known.open(), pair) }
}

// The question that splits the ways most evenly, or failing that, the start of the best way out.
pub fn hint(known: Known) -> Question? {
  spec is_foreseen = is_foreseeable(known.talk, known.open())
  claim (result is none) == (not known.can_ask() or (is_foreseen and not has_way_out(known)))
  claim if result is some(question) {
    is_offered(known.talk.yard, question) and every other: Question {
      if is_offered(known.talk.yard, other) {
        worst_left(known.talk, known.open(), question)
          <= worst_left(known.talk, known.open(), other)
      }
    }
  }

  claim if result is some(question) and is_foreseen {
    any pair: Pair {
      pair.first == question and is_best_way_out(known.talk, known.open(), pair)
    }
  }

  if not known.can_ask() { return none }
  open = known.open()
  if splitting.best_question(known.talk, open) is some(question) { return question }
  if known.steps_left() >= 2 { best_way_out(known.talk, open)?.first } else { none }
}

// The answer that a question is bound to get, if it's the same in every open way.
pub fn foreseen_answer(known: Known, question: Question) -> Bool? {
  claim if result is some(knew) {
    every way in known.open() { knew == known.talk.answer(question, way) }
  }

  open = known.open()
  knew = known.talk.answer(question, open[0])
  if open.all(way => known.talk.answer(question, way) == knew) { knew } else { none }
}

// The children who get a light bulb, since they know where everyone is in each of the open ways.
// One who knows in only some of those gets none, or the bulb would tell the player which are wrong.
pub fn bulbs(known: Known, has_helper: Bool) -> List<Child> {
  claim every asked: Child {
    result.has(asked)
      == (has_helper and every way in known.open() {
        knows(known.talk.yard, known.talk.said, way, Question { asked, topic: :everyone })
      })
  }

  if not has_helper { return [] }
  Child.all.filter(asked => is_sure_to_know(known, Question { asked, topic: :everyone }))
}

// This answers for all the ways at once, where `foreseen_answer` would start afresh for each.
fn is_sure_to_know(known: Known, question: Question) -> Bool {
  claim result
    == every way in known.open() { knows(known.talk.yard, known.talk.said, way, question) }

  known.talk.ways_answering(known.open(), question, false).is_empty()
}

// The turn that took away the last way with this child in this place.
pub fn turn_ruling_out(known: Known, square: Square) -> Int? {
  if not known.open_after(0).any(way => square.holds_in(way)) { return none }
  known.turns.find_where(turn => not turn.open.any(way => square.holds_in(way)))
}
