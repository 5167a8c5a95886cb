// The sentences that the page builds from the rules' values.
import ./rules/deal { Deal }
import ./rules/question { Exchange, Question, Topic }
import ./rules/yard { Child, Place, Yard }

// Joins words as in "a, b and c".
pub fn listed(words: [Text], conjunction: Str = "and") -> Text {
  last = words.last() else return ""
  if words.size == 1 { last } else { "{words[..words.size - 1].join(", ")} {conjunction} {last}" }
}

pub fn the(place: Place) -> Text { "the {place.name}" }

// For example, "up the oak".
pub fn at(place: Place) -> Text { "{place.preposition} the {place.name}" }

pub fn view_from(yard: Yard, place: Place) -> Text {
  "The {place.name} sees {listed(yard.seen_from(place).map(the))}."
}

// The end of "Do you know …".
pub fn about(topic: Topic) -> Text {
  match topic {
    :where_is(child) => "where {child.label} is"
    :who_is_at(place) => "who is {at(place)}"
    :everyone => "where everyone is"
  }
}

pub fn asking(question: Question) -> Text {
  "{question.asked.label}, do you know {about(question.topic)}?"
}

// The wording depends only on what everyone has heard, so that it gives nothing more away.
pub fn reply(exchange: Exchange, previous: Exchange?) -> Text {
  if exchange.knew { return "Yes, I know!" }
  is_echo = previous is some(it) and not it.knew and it.question.asked != exchange.question.asked
  if is_echo { "I don’t know either." } else { "I don’t know." }
}

pub fn found_at(place: Place, child: Child?) -> Text {
  "{child?.label else "Nobody"} is {at(place)}."
}

pub fn opening(deal: Deal) -> Text {
  if deal.glimpsed.is_empty() { return "It’s too dark. You didn’t see anyone hide." }
  seen = Child.all.filter(child => deal.glimpsed.has(deal.truth.place_of(child)))
  sightings = seen.map(child => "{child.label} hide {at(deal.truth.place_of(child))}")
  "You saw {listed(sightings)}. The children don’t know what you saw."
}

pub fn ways(count: Int) -> Text { count.with_noun("way", "ways") }

expect listed(["a"]) == "a"
expect listed(["a", "b", "c"], conjunction: "or") == "a, b or c"
