// The hiding places stay secret until the call. Take two rounds that may hide the children quite
// differently: as long as the player sees and hears the same in both, they're told the same in
// both. Nothing calls these. They're here to be proved.
part of round

// The seeds, the dealers' questions, and the places of the children who weren't glimpsed may all
// differ. Par is the one thing that's told of the dealer's questions.
pub proof fn dealing_keeps_the_secret(one: Deal, other: Deal) {
  require one.level == other.level and one.yard == other.yard
  require one.solution.size == other.solution.size
  require every child: Child { glimpse_of(one, child) == glimpse_of(other, child) }
  claim Round(one).known == Round(other).known

  prove glimpses_in(one) == glimpses_in(other)
}

spec fn glimpse_of(dealt: Deal, child: Child) -> Place? {
  place = dealt.truth.place_of(child)
  if dealt.glimpsed.has(place) { place } else { none }
}

pub fn asking_keeps_the_secret(edit one: Round, edit other: Round, question: Question) -> Bool {
  claim result

  if one.known != other.known { return true }
  talk = one.known.talk
  if talk.answer(question, one.deal.truth) != talk.answer(question, other.deal.truth) {
    return true
  }

  one.ask(question)
  other.ask(question)
  one.known == other.known
}

pub fn whispering_keeps_the_secret(edit one: Round, edit other: Round, question: Question) -> Bool {
  claim result

  if one.known != other.known { return true }
  talk = one.known.talk
  if talk.answer(question, one.deal.truth) != talk.answer(question, other.deal.truth) {
    return true
  }

  one.whisper(question)
  other.whisper(question)
  one.known == other.known
}

pub fn peeking_keeps_the_secret(edit one: Round, edit other: Round, place: Place) -> Bool {
  claim result

  if one.known != other.known { return true }
  if one.deal.truth.child_at(place) != other.deal.truth.child_at(place) { return true }
  one.peek(place)
  other.peek(place)
  one.known == other.known
}

// Apart from its name, this is all else that can be read from a round.
pub proof fn nothing_else_is_told(round: Round, was_helped: Bool) {
  require round.known.called is none
  claim round.revealed() is none and not round.is_won() and round.stars(was_helped).is_empty()
}
