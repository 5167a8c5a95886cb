// A round in play: the questions, the one peek, the steps to the can, and the final call.
import ./deal { Deal }
import ./logic { is_open, knows }
import ./question { Exchange, Question }
import ./seeker { open_ways }
import ./talk { Talk }
import ./way { Way }
import ./yard { Child, Place }

// Running to look in a hiding place leaves the can unguarded for longer than a question does.
pub const peek_steps = 2

pub type Event = heard(Exchange) | peeked(Place, Child?)

// What happened on a turn, and the ways that were still open to the seeker after it.
pub data Turn { event: Event, open: List<Way> }

pub type Round {
  pub readonly deal: Deal,
  pub readonly talk: Talk,
  first_open: List<Way>,
  pub readonly peeked: Place? = none,
  pub readonly turns: List<Turn> = [],
  pub readonly called: Way? = none,
}
  claim @talk.yard == @deal.yard
  // Nothing that's been said rules out the truth.
  claim @talk.ways.has(@deal.truth)
  claim @talk.said.size + (if @peeked is none { 0 } else { peek_steps }) <= @deal.level.steps

pub fn Round.new(deal: Deal) -> Round {
  claim result.deal == deal and result.talk.said.is_empty()
  claim result.peeked is none and result.called is none

  talk = Talk(deal.yard)
  Round { deal, talk, first_open: open_ways(talk, deal.glimpsed, deal.truth) }
}

// The places that the seeker has seen into.
pub fn Round.looked(self) -> List<Place> {
  if @peeked is some(place) { @deal.glimpsed + [place] } else { @deal.glimpsed }
}

pub fn Round.open(self) -> List<Way> {
  claim every way: Way {
    result.has(way) == is_open(@deal.yard, @talk.said, @looked(), @deal.truth, way)
  }

  // The seeker is never led to rule out the truth, so a last remaining way is the right one.
  claim result.has(@deal.truth)

  open_ways(@talk, @looked(), @deal.truth)
}

// The ways that would be open to a seeker who had looked, but hadn't listened.
pub fn Round.open_by_eye(self) -> List<Way> { open_ways(Talk(@deal.yard), @looked(), @deal.truth) }

// The ways that were open after this many turns.
pub fn Round.open_after(self, turns: Int) -> List<Way> {
  if turns == 0 { @first_open } else { @turns[turns - 1].open }
}

// The answer that was heard on the turn before this one, if that was a question.
pub fn Round.said_before(self, turn: Int) -> Exchange? {
  :heard(exchange) = (try @turns.get(turn - 1)).event else return none
  exchange
}

pub fn Round.steps_left(self) -> Int {
  claim result >= 0

  @deal.level.steps - @talk.said.size - (if @peeked is none { 0 } else { peek_steps })
}

pub fn Round.is_over(self) -> Bool { @called is not none }

pub fn Round.is_won(self) -> Bool { @called == @deal.truth }

pub fn Round.can_ask(self) -> Bool {
  claim result
    == (@called is none
      and @talk.said.size + (if @peeked is none { 0 } else { peek_steps }) < @deal.level.steps)

  not @is_over() and @steps_left() >= 1
}

pub fn Round.can_peek(self, place: Place) -> Bool {
  not @is_over()
    and @peeked is none
    and @steps_left() >= peek_steps
    and @deal.yard.places.has(place)
    and not @looked().has(place)
}

pub fn Round.ask(edit self, question: Question) {
  spec answer = Exchange {
    question,
    knew: old knows(@deal.yard, @talk.said, @deal.truth, question),
  }

  claim if old @can_ask() {
    @talk.said == old @talk.said + [answer]
  } else {
    identical(self, old self)
  }

  claim if old @can_ask() { @turns.last()?.event == Event.heard(answer) }
  claim @deal == old @deal and @peeked == old @peeked and @called == old @called

  if not @can_ask() { return }
  @talk.ask(question, @deal.truth)
  @record(:heard(@talk.said[@talk.said.size - 1]))
}

// A peek isn't said aloud, so it teaches the children nothing.
pub fn Round.peek(edit self, place: Place) {
  claim if old @can_peek(place) { @peeked == place } else { identical(self, old self) }
  claim if old @peeked is not none or old @called is not none { identical(self, old self) }
  claim @deal == old @deal and @talk == old @talk and @called == old @called

  if not @can_peek(place) { return }
  @peeked = place
  @record(:peeked(place, @deal.truth.child_at(place)))
}

fn Round.record(edit self, event: Event) { @turns.push(Turn { event, open: @open() }) }

// There's only one call, right or wrong.
pub fn Round.call(edit self, guess: Way) {
  claim if old @is_over() { identical(self, old self) } else { @is_won() == (guess == @deal.truth) }
  claim @is_over() and @deal == old @deal

  if not @is_over() { @called = guess }
}

// Par is the length of the dealer's own run of questions.
pub fn Round.par(self) -> Int { @deal.solution.size }

pub table Star | label: Str {
  found        | "Found all five"
  sharp        | "Certain within par, with no peek"
  unaided      | "Certain with no helper or hints"
}

// A lucky guess finds the children, but earns nothing more.
pub fn Round.stars(self, was_helped: Bool) -> List<Star> {
  is_certain = @open().size == 1
  Star.all.filter(
    star => @is_won() and match star {
      :found => true
      :sharp => is_certain and @peeked is none and @talk.said.size <= @par()
      :unaided => is_certain and not was_helped
    }
  )
}
