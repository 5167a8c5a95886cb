// All that the player knows of a round: the map, what they've seen and heard, and their own call.
// Nothing here is given the hiding places, so nothing that's worked out from it can give them away.
import ./deal { Level }
import ./logic { fits, knows }
import ./marks { Square }
import ./move { Move }
import ./question { Exchange }
import ./talk { Talk }
import ./way { Way, has_no_repeats, is_in_yard }
import ./yard { Child, Place, Yard }

// Running to look in a hiding place leaves the can unguarded for longer than a question does.
pub const peek_steps = 2

// Where the player looked, and who was there.
pub data Peek { place: Place, found: Child? }

// Everyone has `heard` an answer aloud, but only the player hears one that's `whispered`.
pub type Event = heard(Exchange) | whispered(Exchange) | peeked(Peek)

// The question and its answer, whoever heard them.
pub fn Event.exchange(self) -> Exchange? {
  match self {
    :heard(exchange) | :whispered(exchange) => exchange
    :peeked(_) => none
  }
}

// What the player did to bring this about.
pub fn Event.move(self) -> Move {
  match self {
    :heard(exchange) => :ask(exchange.question)
    :whispered(exchange) => :whisper(exchange.question)
    :peeked(peek) => :peek(peek.place)
  }
}

// What happened on a turn, and the ways that were still open to the player after it.
pub data Turn { event: Event, open: List<Way> }

// The answers given aloud among some turns, in order.
pub spec fn said_in(turns: [Turn]) -> [Exchange] {
  turns.flat_map(turn => match turn.event {
    :heard(exchange) => [exchange]
    :whispered(_) | :peeked(_) => []
  })
}

pub spec fn whispers_in(turns: [Turn]) -> [Exchange] {
  turns.flat_map(turn => match turn.event {
    :whispered(exchange) => [exchange]
    :heard(_) | :peeked(_) => []
  })
}

pub spec fn peeks_in(turns: [Turn]) -> [Peek] {
  turns.flat_map(turn => match turn.event {
    :heard(_) | :whispered(_) => []
    :peeked(peek) => [peek]
  })
}

// The steps that some turns take. The claims all count this way, with the rule's own 2 for a peek
// and not the code's `peek_steps`, so that a slip in that constant breaks them.
spec fn steps_in(turns: [Turn]) -> Int {
  said_in(turns).size + whispers_in(turns).size + 2 * peeks_in(turns).size
}

// A way fits the whispers if each child would have answered as they did, from what had been said
// aloud by then. What they've learned since doesn't come into it.
pub spec fn fits_whispers(yard: Yard, turns: [Turn], way: Way) -> Bool {
  every at, turn in turns {
    if turn.event is :whispered(exchange) {
      knows(yard, said_in(turns[..at]), way, exchange.question) == exchange.knew
    }
  }
}

// Whether these are the ways that someone who reads the transcript this far couldn't rule out, with
// each listed once.
pub spec fn are_left_by(ways: [Way], yard: Yard, glimpses: [Square], turns: [Turn]) -> Bool {
  (if has_no_repeats(yard.places) { has_no_repeats(ways) }) and every way: Way {
    ways.has(way)
      == (fits(yard, said_in(turns), way)
        and fits_whispers(yard, turns, way)
        and fits_sight(glimpses, peeks_in(turns).first(), way))
  }
}

// Whether `later` is the same round with nothing taken back. After the call, nothing is added
// either.
pub spec fn carries_on(earlier: Known, later: Known) -> Bool {
  (later.level, later.par) == (earlier.level, earlier.par)
    and later.talk.yard == earlier.talk.yard
    and later.glimpses == earlier.glimpses
    and later.turns.size >= earlier.turns.size
    and later.turns[..earlier.turns.size] == earlier.turns
    and if earlier.called is not none { later == earlier }
}

// Par is the length of the dealer's own run of questions.
pub type Known {
  pub readonly level: Level,
  pub readonly par: Int,
  pub readonly glimpses: List<Square>,
  pub readonly talk: Talk,
  first_open: List<Way>,
  pub readonly whispered: List<Exchange> = [],
  pub readonly peeked: Peek? = none,
  pub readonly turns: List<Turn> = [],
  pub readonly called: Way? = none,
}
  claim steps_in(@turns) <= @level.steps
  claim @whispered.size <= @level.whispers
  // The turns, which the player reads, have every answer and the peek, and nothing else.
  claim said_in(@turns) == @talk.said
  claim whispers_in(@turns) == @whispered
  claim peeks_in(@turns) == if @peeked is some(peek) { [peek] } else { [] }
  // The ways that are kept for each moment are those that were left then.
  claim are_left_by(@first_open, @talk.yard, @glimpses, [])
  claim every at, turn in @turns {
    are_left_by(turn.open, @talk.yard, @glimpses, @turns[..at + 1])
  }
  // A way that's open now was open after every turn.
  claim every turn in @turns {
    every way in @turns[@turns.size - 1].open { turn.open.has(way) }
  }
  claim every method { carries_on(old self, self) }

pub fn Known.new(level: Level, yard: Yard, glimpses: [Square], par: Int) -> Known {
  talk = Talk(yard)
  Known { level, par, glimpses, talk, first_open: fitting_sight(talk.ways, glimpses, none) }
}

// A way fits the player's eyes if it has each child who was glimpsed, and what the peek found.
pub spec fn fits_sight(glimpses: [Square], peeked: Peek?, way: Way) -> Bool {
  (every square in glimpses { way.place_of(square.child) == square.place })
    and if peeked is some(peek) { way.child_at(peek.place) == peek.found }
}

fn fitting_sight(ways: [Way], glimpses: [Square], peeked: Peek?) -> List<Way> {
  claim every way: Way {
    result.has(way) == (ways.has(way) and fits_sight(glimpses, peeked, way))
  }

  claim if has_no_repeats(ways) { has_no_repeats(result) }

  ways.filter(way => {
    glimpses.all(square => square.holds_in(way))
      and (peeked.map(peek => way.child_at(peek.place) == peek.found) else true)
  })
}

// The ways that the player can't rule out, from all that they've seen and heard.
pub fn Known.open(self) -> List<Way> {
  claim are_left_by(result, @talk.yard, @glimpses, @turns)

  @open_after(@turns.size)
}

// The ways that would be open to a player who had looked, but hadn't listened.
pub fn Known.open_by_eye(self) -> List<Way> {
  claim every way: Way {
    result.has(way) == (is_in_yard(way, @talk.yard) and fits_sight(@glimpses, @peeked, way))
  }

  fitting_sight(Talk(@talk.yard).ways, @glimpses, @peeked)
}

// The ways that were open after this many turns.
pub fn Known.open_after(self, turns: Int) -> List<Way> {
  claim are_left_by(result, @talk.yard, @glimpses, @turns[..turns])

  if turns == 0 { @first_open } else { @turns[turns - 1].open }
}

// The answer that was heard on the turn before this one, if that was a question. Whispers are
// passed over, since the children don't know of them.
pub fn Known.said_before(self, turn: Int) -> Exchange? {
  previous = try @turns[..turn].last_where(it => it.event is not :whispered(_))
  :heard(exchange) = previous.event else return none
  exchange
}

// A whisper counts as a question, both for the steps and for par.
pub fn Known.questions_asked(self) -> Int { @talk.said.size + @whispered.size }

pub fn Known.whispers_left(self) -> Int {
  claim result >= 0 and result == @level.whispers - whispers_in(@turns).size

  @level.whispers - @whispered.size
}

pub fn Known.steps_left(self) -> Int {
  claim result >= 0
  claim result == @level.steps - steps_in(@turns)

  @level.steps - @questions_asked() - (if @peeked is none { 0 } else { peek_steps })
}

pub fn Known.is_over(self) -> Bool { @called is not none }

pub fn Known.can_ask(self) -> Bool {
  claim result == (@called is none and steps_in(@turns) < @level.steps)

  not @is_over() and @steps_left() >= 1
}

pub fn Known.can_whisper(self) -> Bool {
  claim result == (@can_ask() and whispers_in(@turns).size < @level.whispers)

  @can_ask() and @whispers_left() >= 1
}

pub fn Known.can_peek(self, place: Place) -> Bool {
  claim result
    == (@called is none
      and peeks_in(@turns).is_empty()
      and steps_in(@turns) + 2 <= @level.steps
      and @talk.yard.places.has(place)
      and every square in @glimpses { square.place != place })

  not @is_over()
    and @peeked is none
    and @steps_left() >= peek_steps
    and @talk.yard.places.has(place)
    and not @glimpses.any(square => square.place == place)
}

pub fn Known.hear(edit self, exchange: Exchange) {
  proved require @can_ask()

  open = @talk.ways_answering(@open(), exchange.question, exchange.knew)
  @talk.hear(exchange)
  @turns.push(Turn { event: :heard(exchange), open })
}

// The player rules out the same ways as for an answer aloud, but the talk doesn't get it.
pub fn Known.hear_whisper(edit self, exchange: Exchange) {
  proved require @can_whisper()

  open = @talk.ways_answering(@open(), exchange.question, exchange.knew)
  @whispered.push(exchange)
  @turns.push(Turn { event: :whispered(exchange), open })
}

pub fn Known.see(edit self, peek: Peek) {
  proved require @can_peek(peek.place)

  open = fitting_sight(@open(), @glimpses, peek)
  @peeked = peek
  @turns.push(Turn { event: :peeked(peek), open })
}

pub fn Known.call(edit self, guess: Way) {
  if not @is_over() { @called = guess }
}
