// What's been said aloud over the radios, and what a perfect reasoner makes of it.
import ./logic { fits, knows, look_alike, outlook_is_sight }
import ./question { Exchange, Question, outlook }
import ./way { Way, all_ways, has_no_repeats }
import ./yard { Child, Yard }

// Everyone hears the same talk, so they all have the same `ways` in mind before they use their
// eyes.
pub type Talk {
  pub readonly yard: Yard,
  pub readonly said: List<Exchange>,
  pub readonly ways: List<Way>,
}
  claim every way: Way { @ways.has(way) == fits(@yard, @said, way) }
  claim if has_no_repeats(@yard.places) { has_no_repeats(@ways) }

pub fn Talk.new(yard: Yard) -> Talk {
  claim result.yard == yard and result.said.is_empty()

  Talk { yard, said: [], ways: all_ways(yard) }
}

// The ways that a child can't rule out, if `truth` is how they're really hiding.
pub fn Talk.ways_for(self, child: Child, truth: Way) -> List<Way> {
  claim every way: Way {
    result.has(way) == (fits(@yard, @said, way) and look_alike(@yard, child, truth, way))
  }

  seen = outlook(@yard, child, truth)
  prove every way: Way {
    (outlook(@yard, child, way) == seen) == look_alike(@yard, child, truth, way)
  } by {
    outlook_is_sight(@yard, child, truth, way)
  }

  @ways.filter(way => outlook(@yard, child, way) == seen)
}

pub fn Talk.answer(self, question: Question, truth: Way) -> Bool {
  claim result == knows(@yard, @said, truth, question)

  question.topic.is_settled_by(@ways_for(question.asked, truth), truth)
}

// Those of `among` in which this would be the answer. It's `answer` for all of them at once.
pub fn Talk.ways_answering(self, among: [Way], question: Question, knew: Bool) -> List<Way> {
  proved require every way in among { @ways.has(way) }
  claim every way: Way {
    result.has(way) == (among.has(way) and knows(@yard, @said, way, question) == knew)
  }

  claim if has_no_repeats(among) { has_no_repeats(result) }

  groups = @ways.group_by(way => outlook(@yard, question.asked, way))
  var kept = List<Way>()
  for at, way in among {
    invariant every other: Way {
      kept.has(other) == (among[..at].has(other) and knows(@yard, @said, other, question) == knew)
    }

    alike = groups[outlook(@yard, question.asked, way)]
    prove alike == @ways_for(question.asked, way)
    prove question.topic.is_settled_by(alike, way) == @answer(question, way)
    if question.topic.is_settled_by(alike, way) == knew { kept.push(way) }
  }

  kept
}

// Everyone rules out the ways in which the answer would have been different.
pub fn Talk.hear(edit self, exchange: Exchange) {
  claim @yard == old @yard and @said == old @said + [exchange]

  @ways = @ways_answering(@ways, exchange.question, exchange.knew)
  @said.push(exchange)
}

// Asks a question aloud.
pub fn Talk.ask(edit self, question: Question, truth: Way) {
  claim @yard == old @yard
  claim @said == old @said + [Exchange { question, knew: knows(@yard, old @said, truth, question) }]

  // No answer misleads anyone into ruling out the truth.
  claim if old @ways.has(truth) { @ways.has(truth) }

  @hear(Exchange { question, knew: @answer(question, truth) })
}
