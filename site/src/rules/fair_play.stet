// What would make the game unfair, and proofs that it never happens. Nothing calls these.
part of round

// It also has all that round.stet imports.
import ./advice { advise, bulbs, foreseen_answer, hint, sheet_for, warn_of_misfit }
import ./logic { fits, fits_so_far }
import ./marks { Marks, Sheet }
import ./question { is_offered }
import ./splitting {
  foreseeable_answers_agree, is_foreseeable, splitting_is_telling_apart, worst_left,
}
import ./way_out { Pair, leading_out_is_telling_apart, leads_out }

// The notebook never crosses out a child's real place, and is never certain of a wrong one.
pub proof fn the_notebook_never_misleads(
  round: Round,
  marks: Marks,
  has_helper: Bool,
  square: Square,
) {
  spec status = sheet_for(round.known, marks, has_helper).status(square)
  claim if status == :ruled_out { round.deal.truth.place_of(square.child) != square.place }
  claim if status == :certain { round.deal.truth.place_of(square.child) == square.place }

  open_ways_are_those_that_fit(round)
  fits_so_far(round.deal.yard, round.known.talk.said, round.deal.truth, 0)
  prove round.known.open_by_eye().has(round.deal.truth)
}

// A player whose placements are all right is never told that they don't fit.
pub proof fn right_placements_fit(round: Round, sheet: Sheet, has_helper: Bool) {
  require every square in sheet.marks.placed {
    round.deal.truth.place_of(square.child) == square.place
  }

  claim warn_of_misfit(round.known, sheet, has_helper) is none

  open_ways_are_those_that_fit(round)
  prove every turn in round.known.turns { sheet.fitting(turn.open).has(round.deal.truth) }
}

// Nor does the square of a child's real place lose its dot, which would say that it doesn't fit.
pub proof fn real_places_fit(round: Round, marks: Marks, has_helper: Bool, child: Child) {
  require every square in marks.placed { round.deal.truth.place_of(square.child) == square.place }

  spec real = Square { child, place: round.deal.truth.place_of(child) }
  spec sheet = sheet_for(round.known, marks, has_helper)
  claim if sheet.status(real) is :open(ways) { ways > 0 }

  open_ways_are_those_that_fit(round)
  fits_so_far(round.deal.yard, round.known.talk.said, round.deal.truth, 0)
  prove round.known.open_by_eye().has(round.deal.truth)
  prove sheet.fitting(sheet.ways).has(round.deal.truth)
}

// An answer that the helper foresees is the one that the child would give.
pub proof fn foreseen_answers_come_true(round: Round, question: Question) {
  claim if foreseen_answer(round.known, question) is some(knew) {
    knew == knows(round.deal.yard, round.known.talk.said, round.deal.truth, question)
  }

  open_ways_are_those_that_fit(round)
}

// A child with a bulb would say yes to any question.
pub proof fn bulbs_are_never_wrong(round: Round, has_helper: Bool, question: Question) {
  require bulbs(round.known, has_helper).has(question.asked)
  claim knows(round.deal.yard, round.known.talk.said, round.deal.truth, question)

  open_ways_are_those_that_fit(round)
}

// A bulb gives nothing away. The yes that it stands for would rule out none of the player's ways.
pub proof fn bulbs_tell_no_ways_apart(
  round: Round,
  has_helper: Bool,
  question: Question,
  way: Way,
) {
  require bulbs(round.known, has_helper).has(question.asked) and round.known.open().has(way)
  claim knows(round.deal.yard, round.known.talk.said, way, question)
}

// Take the whispers out of a round, and every other answer is the same. A move that the round has
// no steps left for isn't part of it.
pub fn whispers_change_no_other_answer(dealt: Deal, moves: [Move]) -> Bool {
  claim result

  var round = Round(dealt), without = Round(dealt)
  for move in moves {
    invariant without.known.whispered.is_empty() and without.known.peeked == round.known.peeked
    invariant without.known.talk.said == round.known.talk.said

    match move {
      :whisper(question) => round.whisper(question)
      :ask(question) => if round.known.can_ask() {
        round.ask(question)
        without.ask(question)
      }
      :peek(place) => if round.known.can_peek(place) {
        round.peek(place)
        without.peek(place)
      }
    }
  }

  without.known.talk.said == round.known.talk.said and without.known.peeked == round.known.peeked
}

// Whether a move is one of the radio's questions, whispered or aloud.
spec fn is_on_the_radio(round: Round, move: Move) -> Bool {
  move.question() is some(question) and is_offered(round.deal.yard, question)
}

// A player who is told that they're stuck loses nothing by believing it. No run of questions,
// however long, whispered or aloud, would rule out another way.
pub fn a_dead_end_is_final(edit round: Round, moves: [Move]) -> Bool {
  proved require every move in moves { is_on_the_radio(round, move) }
  claim result

  if advise(round.known) != :stuck { return true }
  before = copy round.known
  spec yard = round.deal.yard
  spec truth = round.deal.truth
  proof open_ways_are_those_that_fit(round)
  for move in moves {
    invariant round.deal.yard == yard and round.deal.truth == truth
    invariant every way in before.open() { round.known.open().has(way) }

    // While there's time to ask, the children have learned nothing, so they answer as before.
    invariant if round.known.can_ask() {
      round.known.steps_left() <= before.steps_left() and every way: Way {
        fits(yard, round.known.talk.said, way) == fits(yard, before.talk.said, way)
      }
    }

    question = move.question() else return false
    spec said = round.known.talk.said
    prove if round.known.can_ask() {
      every way: Way {
        knows(yard, said, way, question) == knows(yard, before.talk.said, way, question)
      }
    }

    prove every way in before.open() {
      knows(yard, before.talk.said, way, question) == knows(yard, before.talk.said, truth, question)
    } by {
      foreseeable_answers_agree(before.talk, before.open(), question, way, truth)
    }

    proof if before.steps_left() > 1 {
      prove every way in before.talk.ways {
        knows(yard, before.talk.said, way, question)
          == knows(yard, before.talk.said, truth, question)
      } by {
        foreseeable_answers_agree(before.talk, before.talk.ways, question, way, truth)
      }
    }

    // So the move rules out none of the player's ways, and unless it's the last, none of theirs.
    spec answer = Exchange { question, knew: knows(yard, said, truth, question) }
    spec could_ask = round.known.can_ask()
    prove if could_ask {
      every way in before.open() { knows(yard, said, way, question) == answer.knew }
    }

    prove if could_ask and before.steps_left() > 1 {
      every way: Way {
        fits(yard, said + [answer], way) == fits(yard, before.talk.said, way)
      }
    }

    round.make(move)
    prove if round.known.can_ask() and round.known.talk.said != said {
      could_ask and before.steps_left() > 1 and round.known.talk.said == said + [answer]
    }
  }

  before.open().all(way => round.known.open().has(way))
}

// A player who is offered no hint misses nothing that one or two questions would have found,
// whispered or aloud.
pub fn without_a_hint_two_questions_are_wasted(
  edit round: Round,
  opening: Move,
  next: Move,
) -> Bool {
  proved require is_on_the_radio(round, opening) and is_on_the_radio(round, next)
  claim result

  if hint(round.known) is not none { return true }
  first = opening.question() else return false
  second = next.question() else return false
  before = round.known.open()
  spec talk = round.known.talk
  spec truth = round.deal.truth
  spec pair = Pair { first, second }
  proof open_ways_are_those_that_fit(round)
  proof if round.known.can_ask() {
    prove every way in before {
      knows(talk.yard, talk.said, way, first) == knows(talk.yard, talk.said, truth, first)
    } by {
      foreseeable_answers_agree(talk, before, first, way, truth)
    }

    prove every way in before {
      knows(talk.yard, talk.said, way, second) == knows(talk.yard, talk.said, truth, second)
    }
  }

  proof if round.known.can_ask() and round.known.steps_left() >= 2 {
    // If these two led out, there would have been a hint.
    prove not leads_out(talk, before, pair)
    leading_out_is_telling_apart(talk, before, pair, truth)
  }

  round.make(opening)

  // After a whisper, the second answer is foreseen as it was. After an answer aloud, it's foreseen
  // because the pair doesn't lead out.
  prove if round.known.can_ask() {
    every way in before {
      knows(talk.yard, round.known.talk.said, way, second)
        == knows(talk.yard, round.known.talk.said, truth, second)
    }
  }

  round.make(next)
  before.all(way => round.known.open().has(way))
}

// A player who follows the hints has time to rule out a way, and does so within two questions.
pub fn hints_lead_somewhere(edit round: Round) -> Bool {
  claim result

  first = hint(round.known) else return true
  before = round.known.open()
  spec talk = round.known.talk
  spec truth = round.deal.truth
  proof open_ways_are_those_that_fit(round)
  proof splitting_is_telling_apart(talk, before, first, truth)
  round.ask(first)
  if before.any(way => not round.known.open().has(way)) { return true }

  // That answer ruled nothing out, so the hint was the start of a way out.
  prove every way in before {
    knows(talk.yard, talk.said, way, first) == knows(talk.yard, talk.said, truth, first)
  }

  // So its second question now splits the ways, and there's another hint.
  spec next = round.known.talk
  spec open = round.known.open()
  prove every pair: Pair {
    if pair.first == first and leads_out(talk, before, pair) { not is_foreseeable(next, open) }
  } by {
    leading_out_is_telling_apart(talk, before, pair, truth)
    splitting_is_telling_apart(next, open, pair.second, truth)
  }

  a_split_rules_out_a_way(edit round, hint(round.known) else return false)
}

// A question that splits the ways rules one out, whatever its answer.
fn a_split_rules_out_a_way(edit round: Round, question: Question) -> Bool {
  proved require round.known.can_ask()
  proved require worst_left(round.known.talk, round.known.open(), question)
    < round.known.open().size
  claim result

  before = round.known.open()
  proof open_ways_are_those_that_fit(round)
  proof splitting_is_telling_apart(round.known.talk, before, question, round.deal.truth)
  round.ask(question)
  before.any(way => not round.known.open().has(way))
}

// A player who asks the dealer's questions has time for them all, is left with just the truth, and
// earns every star by calling it.
pub fn every_deal_can_be_won(dealt: Deal) -> Bool {
  claim result

  var round = Round(dealt)
  for at, exchange in dealt.solution {
    invariant round.deal == dealt and round.known.peeked is none and round.known.called is none

    // The player has had the same answers as the dealer.
    invariant round.known.talk.said == dealt.solution[..at]

    proof fits_so_far(dealt.yard, dealt.solution, dealt.truth, at + 1)
    round.ask(exchange.question)
  }

  proof open_ways_are_those_that_fit(round)
  proof one_way_left(round.known.open(), dealt.truth)

  // The dealer's questions have all been asked, and they settle the round.
  prove round.known.talk.said == dealt.solution

  // So the one way that's left is the truth.
  prove round.known.open() == [dealt.truth]
  [way] = round.known.open() else return false
  round.call(way)
  stars = round.stars(false)
  stars.has(:found) and stars.has(:sharp) and stars.has(:unaided)
}
