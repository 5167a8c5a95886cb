// The sentences that the page builds from the rules' values.
import ./rules/yard { Place, Yard }

// Joins words as in "a, b and c".
pub fn listed(words: [Text], conjunction: Str = "and") -> Text {
  last = words.last() else return ""
  if words.size == 1 { last } else { "{words[..words.size - 1].join(", ")} {conjunction} {last}" }
}

pub fn the(place: Place) -> Text { "the {place.name}" }

// For example, "up the oak".
pub fn at(place: Place) -> Text { "{place.preposition} the {place.name}" }

pub fn view_from(yard: Yard, place: Place) -> Text {
  "The {place.name} sees {listed(yard.seen_from(place).map(the))}."
}

expect listed(["a"]) == "a"
expect listed(["a", "b", "c"], conjunction: "or") == "a, b or c"
