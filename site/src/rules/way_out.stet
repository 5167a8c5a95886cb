// Looking one question ahead. When the player can foresee every answer, the children may still
// learn from one, and then have something new to say.
import ./logic { fits, knows }
import ./question { Exchange, Question, is_offered, questions_for }
import ./splitting { best_split, foreseeable_answers_agree, is_foreseeable, worst_left }
import ./talk { Talk }
import ./way { Way }

pub data Pair { first: Question, second: Question }

// The answer that the second question would get, once everyone had heard the answer to the first.
pub spec fn second_answer(talk: Talk, way: Way, pair: Pair) -> Bool {
  heard = Exchange { question: pair.first, knew: knows(talk.yard, talk.said, way, pair.first) }
  knows(talk.yard, talk.said + [heard], way, pair.second)
}

// How many of the open ways the second question's worse answer would leave.
pub spec fn worst_left_after(talk: Talk, open: [Way], pair: Pair) -> Int {
  yeses = open.sum(way => Int(second_answer(talk, way, pair)))
  max(yeses, open.size - yeses)
}

// Both questions are on the radio, and the second could rule out a way.
pub spec fn leads_out(talk: Talk, open: [Way], pair: Pair) -> Bool {
  is_offered(talk.yard, pair.first)
    and is_offered(talk.yard, pair.second)
    and worst_left_after(talk, open, pair) < open.size
}

// No other way out has a second question that splits the ways more evenly.
pub spec fn is_best_way_out(talk: Talk, open: [Way], pair: Pair) -> Bool {
  leads_out(talk, open, pair) and every other: Pair {
    if leads_out(talk, open, other) {
      worst_left_after(talk, open, pair) <= worst_left_after(talk, open, other)
    }
  }
}

data Lead { pair: Pair, worst: Int }

// Like `best_question`, this isn't given the truth.
pub fn best_way_out(talk: Talk, open: [Way]) -> Pair? {
  proved require every way in open { talk.ways.has(way) }
  proved require is_foreseeable(talk, open)
  claim (result is none) == every pair: Pair { not leads_out(talk, open, pair) }
  claim if result is some(pair) { is_best_way_out(talk, open, pair) }

  if open.size < 2 { return none }
  firsts = questions_for(talk.yard)
  var leads = List<Lead>()
  for at, first in firsts {
    invariant every lead in leads {
      leads_out(talk, open, lead.pair) and lead.worst == worst_left_after(talk, open, lead.pair)
    }

    invariant every pair: Pair {
      if leads_out(talk, open, pair) and firsts[..at].has(pair.first) {
        any lead in leads { lead.worst <= worst_left_after(talk, open, pair) }
      }
    }

    if best_lead(talk, open, first) is some(lead) { leads.push(lead) }
  }

  leads.min_by(lead => lead.worst)?.pair
}

// The best question to follow this one with, if any could rule out a way.
fn best_lead(talk: Talk, open: [Way], first: Question) -> Lead? {
  proved require not open.is_empty() and every way in open { talk.ways.has(way) }
  proved require is_foreseeable(talk, open) and is_offered(talk.yard, first)
  claim if result is some(lead) {
    leads_out(talk, open, lead.pair) and lead.worst == worst_left_after(talk, open, lead.pair)
  }

  claim every pair: Pair {
    if pair.first == first and leads_out(talk, open, pair) {
      result is some(lead) and lead.worst <= worst_left_after(talk, open, pair)
    }
  }

  // The answer is the same in every open way, so any of them can stand in for the truth.
  var next = copy talk
  next.ask(first, open[0])
  proof hearing_the_foreseen(talk, next, open, first, open[0])
  split = try best_split(next, open)
  Lead { pair: Pair { first, second: split.question }, worst: split.worst }
}

// A foreseen answer rules out no open way, and leads to the same talk whichever of them is true.
pub proof fn hearing_the_foreseen(
  talk: Talk,
  next: Talk,
  open: [Way],
  first: Question,
  truth: Way,
) {
  require open.has(truth) and every way in open { talk.ways.has(way) }
  require is_foreseeable(talk, open) and is_offered(talk.yard, first)
  require next.yard == talk.yard
  require next.said
    == talk.said + [Exchange { question: first, knew: knows(talk.yard, talk.said, truth, first) }]
  claim every way in open { next.ways.has(way) }
  claim every second: Question {
    worst_left(next, open, second) == worst_left_after(talk, open, Pair { first, second })
  }

  prove every way in open {
    knows(talk.yard, talk.said, way, first) == knows(talk.yard, talk.said, truth, first)
  }
}

// A pair of questions leads out just when the second answer tells some way from the truth.
pub proof fn leading_out_is_telling_apart(talk: Talk, open: [Way], pair: Pair, truth: Way) {
  require open.has(truth)
    and is_offered(talk.yard, pair.first)
    and is_offered(talk.yard, pair.second)
  claim leads_out(talk, open, pair) == any way in open {
    second_answer(talk, way, pair) != second_answer(talk, truth, pair)
  }
}

// Children who can foresee every answer learn nothing from one, and go on answering as before.
pub proof fn no_way_out_without_learning(talk: Talk, open: [Way], pair: Pair) {
  require every way in open { talk.ways.has(way) }
  require is_foreseeable(talk, open) and is_foreseeable(talk, talk.ways)
  claim not leads_out(talk, open, pair)

  if open.is_empty() or not leads_out(talk, open, pair) { return }
  truth = open[0]
  knew = knows(talk.yard, talk.said, truth, pair.first)
  said = talk.said + [Exchange { question: pair.first, knew }]
  prove every way in talk.ways { knows(talk.yard, talk.said, way, pair.first) == knew } by {
    foreseeable_answers_agree(talk, talk.ways, pair.first, way, truth)
  }

  prove every way: Way {
    fits(talk.yard, said, way) == fits(talk.yard, talk.said, way)
  }

  prove every way in open {
    second_answer(talk, way, pair) == knows(talk.yard, talk.said, way, pair.second)
  }
}
