// A round in play. It has the hiding places, and tells the player only what they've asked or seen.
import ./code { Code }
import ./deal { Deal }
import ./known { Event, Known, Peek, carries_on, fits_sight, fits_whispers, said_in }
import ./logic { fits_talk_and_places, knows }
import ./marks { Square }
import ./move { Move }
import ./question { Exchange, Question }
import ./way { Way, one_way_left }
import ./yard { Child, Place }

// These have only proofs. They're parts so that they can read a round's deal.
part fair_play
part secrecy

pub type Round { deal: Deal, pub readonly known: Known }
  claim @known.talk.yard == @deal.yard and @known.level == @deal.level
  claim @known.par == @deal.solution.size
  // Nothing that's been said rules out the truth.
  claim @known.talk.ways.has(@deal.truth)
  // The player saw who was really in each place that they glimpsed or peeked in, and saw no other.
  claim every square: Square {
    @known.glimpses.has(square)
      == (@deal.glimpsed.has(square.place) and square.holds_in(@deal.truth))
  }
  claim if @known.peeked is some(peek) { peek.found == @deal.truth.child_at(peek.place) }
  // Each turn is true. An answer is what the child knew from the answers aloud before it, and a
  // peek names whoever is there.
  claim every at, turn in @known.turns {
    match turn.event {
      :heard(exchange) | :whispered(exchange) => exchange.knew
        == knows(@deal.yard, said_in(@known.turns[..at]), @deal.truth, exchange.question)
      :peeked(peek) => peek.found == @deal.truth.child_at(peek.place)
    }
  }
  // No method changes the deal, or takes back a turn.
  claim every method { @deal == old @deal and carries_on(old @known, @known) }

pub fn Round.new(deal: Deal) -> Round {
  claim result.deal == deal and result.known.talk.said.is_empty() and result.known.turns.is_empty()
  claim result.known.peeked is none and result.known.called is none

  Round { deal, known: Known(deal.level, deal.yard, glimpses_in(deal), deal.solution.size) }
}

fn glimpses_in(deal: Deal) -> List<Square> {
  hiders = Child.all.map(child => Square { child, place: deal.truth.place_of(child) })
  hiders.filter(square => deal.glimpsed.has(square.place))
}

// The places that the player has seen into.
spec fn Round.looked(self) -> [Place] {
  if @known.peeked is some(peek) { @deal.glimpsed + [peek.place] } else { @deal.glimpsed }
}

pub proof fn open_ways_are_those_that_fit(round: Round) {
  spec yard = round.deal.yard
  claim every way: Way {
    round.known.open().has(way)
      == (fits_talk_and_places(yard, round.known.talk.said, round.looked(), round.deal.truth, way)
        and fits_whispers(yard, round.known.turns, way))
  }

  // The player is never led to rule out the truth, so a last remaining way is the right one.
  claim round.known.open().has(round.deal.truth)

  prove every way: Way {
    fits_sight(round.known.glimpses, round.known.peeked, way)
      == every place in round.looked() { way.child_at(place) == round.deal.truth.child_at(place) }
  } by {
    prove every place in round.deal.glimpsed {
      round.deal.truth.child_at(place) is some(child)
        and round.known.glimpses.has(Square { child, place })
    }
  }
}

pub fn Round.code(self) -> Code { code.of(@deal) }

// Other files get the hiding places and the dealer's questions only from here.
pub fn Round.revealed(self) -> Deal? {
  claim if @known.called is none { result is none } else { result == @deal }

  if @known.is_over() { @deal } else { none }
}

pub fn Round.is_won(self) -> Bool { @known.called == @deal.truth }

pub fn Round.ask(edit self, question: Question) {
  spec answer = Exchange {
    question,
    knew: old knows(@deal.yard, @known.talk.said, @deal.truth, question),
  }

  claim if old @known.can_ask() {
    @known.talk.said == old @known.talk.said + [answer]
  } else {
    identical(self, old self)
  }

  claim if old @known.can_ask() {
    @known.turns.size == old @known.turns.size + 1
      and @known.turns.last()?.event == Event.heard(answer)
  }

  claim if old @known.can_ask() {
    every way: Way {
      @known.open().has(way)
        == (old @known.open().has(way)
          and knows(@deal.yard, old @known.talk.said, way, question) == answer.knew)
    }
  }

  claim @known.whispered == old @known.whispered
    and @known.peeked == old @known.peeked
    and @known.called == old @known.called

  if not @known.can_ask() { return }
  @known.hear(Exchange { question, knew: @known.talk.answer(question, @deal.truth) })
}

// A whisper gets the answer that the question would get aloud, and teaches the children nothing.
pub fn Round.whisper(edit self, question: Question) {
  spec answer = Exchange {
    question,
    knew: old knows(@deal.yard, @known.talk.said, @deal.truth, question),
  }

  claim if old @known.can_whisper() {
    @known.whispered == old @known.whispered + [answer]
      and @known.turns.size == old @known.turns.size + 1
      and @known.turns.last()?.event == Event.whispered(answer)
  } else {
    identical(self, old self)
  }

  claim if old @known.can_whisper() {
    every way: Way {
      @known.open().has(way)
        == (old @known.open().has(way)
          and knows(@deal.yard, old @known.talk.said, way, question) == answer.knew)
    }
  }

  claim @known.talk == old @known.talk
  claim @known.peeked == old @known.peeked and @known.called == old @known.called

  if not @known.can_whisper() { return }
  @known.hear_whisper(Exchange { question, knew: @known.talk.answer(question, @deal.truth) })
}

// A peek isn't said aloud, so it teaches the children nothing. `can_peek` rules out a second one,
// and one after the call.
pub fn Round.peek(edit self, place: Place) {
  claim if old @known.can_peek(place) {
    @known.turns.size == old @known.turns.size + 1
      and @known.turns.last()?.event
        == Event.peeked(Peek { place, found: @deal.truth.child_at(place) })
  }

  claim if old @known.can_peek(place) {
    @known.peeked?.place == place
  } else {
    identical(self, old self)
  }

  claim @known.talk == old @known.talk and @known.called == old @known.called

  if @known.can_peek(place) {
    @known.see(Peek { place, found: @deal.truth.child_at(place) })
  }
}

// The proofs in fair_play.stet rely on each move being made as the kind that it is.
pub fn Round.make(edit self, move: Move) {
  spec is_allowed = match move {
    :ask(_) => old @known.can_ask()
    :whisper(_) => old @known.can_whisper()
    :peek(place) => old @known.can_peek(place)
  }

  claim if is_allowed {
    @known.turns.last()?.event.move() == move
  } else {
    identical(self, old self)
  }

  match move {
    :ask(question) => @ask(question)
    :whisper(question) => @whisper(question)
    :peek(place) => @peek(place)
  }
}

// There's only one call, right or wrong.
pub fn Round.call(edit self, guess: Way) {
  claim if old @known.is_over() {
    identical(self, old self)
  } else {
    @known.called == guess and @is_won() == (guess == @deal.truth)
  }

  claim @known.is_over() and @known.turns == old @known.turns

  @known.call(guess)
}

pub table Star | label: Str {
  found        | "Found all five"
  sharp        | "Certain within par, with no peek"
  unaided      | "Certain with no helper or hints"
}

// A lucky guess finds the children, but earns nothing more.
pub fn Round.stars(self, was_helped: Bool) -> List<Star> {
  spec is_found = @known.called == @deal.truth
  spec is_settled = every way in @known.open() { way == @deal.truth }
  claim result.has(:found) == is_found
  claim result.has(:sharp)
    == (is_found
      and is_settled
      and @known.peeked is none
      and @known.talk.said.size + @known.whispered.size <= @deal.solution.size)
  claim result.has(:unaided) == (is_found and is_settled and not was_helped)

  proof open_ways_are_those_that_fit(self)
  proof one_way_left(@known.open(), @deal.truth)
  is_certain = @known.open().size == 1
  Star.all.filter(
    star => @is_won() and match star {
      :found => true
      :sharp => is_certain and @known.peeked is none and @known.questions_asked() <= @known.par
      :unaided => is_certain and not was_helped
    }
  )
}
