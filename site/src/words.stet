// The sentences that the page builds from the rules' values.
import ./rules/advice { Advice }
import ./rules/deal { Level }
import ./rules/known { Known, Peek }
import ./rules/look_back { Reason }
import ./rules/marks { Square }
import ./rules/question { Exchange, Question, Topic }
import ./rules/way { Way }
import ./rules/yard { Child, Place, Yard }

// Joins words as in "a, b and c".
pub fn listed(words: [Text], conjunction: Str = "and") -> Text {
  last = words.last() else return ""
  if words.size == 1 { last } else { "{words[..words.size - 1].join(", ")} {conjunction} {last}" }
}

pub fn the(place: Place) -> Text { "the {place.name}" }

// For example, "up the oak".
pub fn at(place: Place) -> Text { "{place.preposition} the {place.name}" }

pub fn view_from(yard: Yard, place: Place) -> Text {
  "The {place.name} sees {listed(yard.seen_from(place).map(the))}."
}

// The end of "Do you know …".
pub fn about(topic: Topic) -> Text {
  match topic {
    :where_is(child) => "where {child.label} is"
    :who_is_at(place) => "who is {at(place)}"
    :everyone => "where everyone is"
  }
}

pub fn asking(question: Question) -> Text {
  "{question.asked.label}, do you know {about(question.topic)}?"
}

// The wording depends only on what everyone has heard, so that it gives nothing more away.
pub fn reply(exchange: Exchange, previous: Exchange?) -> Text {
  if exchange.knew { return "Yes, I know!" }
  is_echo = previous is some(it) and not it.knew and it.question.asked != exchange.question.asked
  if is_echo { "I don’t know either." } else { "I don’t know." }
}

// A whispered no is never an echo.
pub fn reply_on(known: Known, turn: Int, exchange: Exchange) -> Text {
  is_whispered = known.turns[turn].event is :whispered(_)
  reply(exchange, if is_whispered { none } else { known.said_before(turn) })
}

pub fn found_by(peek: Peek) -> Text { "{peek.found?.label else "Nobody"} is {at(peek.place)}." }

pub fn opening(glimpses: [Square]) -> Text {
  if glimpses.is_empty() { return "It’s too dark. You didn’t see anyone hide." }
  sightings = glimpses.map(seen => "{seen.child.label} hide {at(seen.place)}")
  "You saw {listed(sightings)}. The children don’t know what you saw."
}

pub fn ways(count: Int) -> Text { count.with_noun("way", "ways") }

pub fn level_summary(level: Level) -> Text {
  seen = if level.glimpses == 0 { "nobody" } else { level.glimpses.with_noun("child", "children") }
  "{level.places} places, and you see {seen} hide"
}

pub fn distance(steps_left: Int) -> Text {
  if steps_left == 0 { return "Pip is at the can!" }
  "Pip is {steps_left.with_noun("step", "steps")} from the can"
}

pub fn advising(given: Advice, known: Known, has_helper: Bool) -> Text {
  can_peek = known.talk.yard.places.any(place => known.can_peek(place))
  match given {
    :begin => "Ask until only one way is left for them to be hiding. Par is {known.par} questions."
    :carry_on => "The children hear all but your whispers, so they may know more than they can see. Par is {known.par}."
    :misfit(turn) => "Your placements can’t all be right. They don’t fit {turn_name(known, turn)}."
    :settled if has_helper => "That settles it!"
    :settled => "That settles it! Work out where everyone is, and place them."
    :last_call => "There’s no time for more questions. Place everyone, and make your call."
    :way_out => "You can foresee every answer, but the right one would teach the children something, and then they could tell you more."
    :lull if can_peek =>
      "No one or two questions can rule out a way, and longer runs seldom do. It’s time to peek."
    :lull => "No one or two questions can rule out a way, and longer runs seldom do. You may have to guess."
    :stuck if can_peek =>
      "Every question now has an answer that you can foresee. It’s time to peek, or to guess."
    :stuck => "Every question now has an answer that you can foresee. You’ll have to guess."
  }
}

pub fn turn_name(known: Known, turn: Int) -> Text {
  if known.turns[turn].event is :peeked(_) { "your peek" } else { "answer {turn + 1}" }
}

// Why the helper crossed a square out.
pub fn ruling_out(known: Known, square: Square) -> Text? {
  turn = try advice.turn_ruling_out(known, square)
  exchange = known.turns[turn].event.exchange() else return "Your peek ruled this out."
  otherwise = if exchange.knew { "no" } else { "yes" }
  "With {square.child.label} {at(square.place)}, {exchange.question.asked.label} would have said {otherwise} to question {turn + 1}."
}

pub fn explaining(reason: Reason, question: Question, yard: Yard) -> Text {
  pronoun = question.asked.pronoun
  match reason {
    :in_sight => "{pronoun.opening} could see it for {pronoun.reflexive}."
    :by_elimination => "{pronoun.opening} couldn’t see it, but there was only one possibility."
    :overheard(turn) =>
      "{pronoun.opening} couldn’t see it, but worked it out from answer {turn + 1}."
    :unsure(in_mind) => "For all {pronoun.name} knew, {doubts(question.topic, in_mind, yard)}."
  }
}

fn doubts(topic: Topic, in_mind: [Way], yard: Yard) -> Text {
  match topic {
    :where_is(child) => {
      places = yard.places.filter(place => in_mind.any(way => way.place_of(child) == place))
      "{child.label} was {listed(places.map(at), conjunction: "or")}"
    }
    :who_is_at(place) => {
      children = Child.all.filter(child => in_mind.any(way => way.place_of(child) == place))
      var names = children.map(child => "{child.label}")
      if in_mind.any(way => way.child_at(place) is none) { names.push("nobody") }
      "it was {listed(names, conjunction: "or")}"
    }
    :everyone => "they were hiding in any of {ways(in_mind.size)}"
  }
}

pub fn victory(known: Known) -> Text {
  open = known.open().size
  if open > 1 {
    return "That was a lucky guess, with {ways(open)} still open."
  }

  questions = known.questions_asked().with_noun("question", "questions")
  "It took {questions}{if known.peeked is none { "" } else { " and a peek" }}. Par is {known.par}."
}

pub fn mistakes(called: Way, truth: Way) -> List<Text> {
  Child.all
    .filter(child => called.place_of(child) != truth.place_of(child))
    .map(
      child => "{child.label} was {at(truth.place_of(child))}, not {the(called.place_of(child))}."
    )
}
