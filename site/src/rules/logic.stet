// The riddle's logic, written to be read and not to be run. The code is proved against it.
import ./question { Exchange, Question, outlook }
import ./way { Way, is_in_yard }
import ./yard { Child, Place, Yard }

// A child can't tell two ways apart by eye if they hide in the same place in both, and every place
// that they can see from there holds the same child, or nobody.
pub spec fn look_alike(yard: Yard, child: Child, one: Way, other: Way) -> Bool {
  here = one.place_of(child)
  here == other.place_of(child) and every place: Place {
    if yard.sees(here, place) { one.child_at(place) == other.child_at(place) }
  }
}

// A way fits what's been said if, had the children hidden that way, each answer would have been the
// one that was heard.
pub spec fn fits(yard: Yard, said: [Exchange], way: Way) -> Bool {
  decreases (said.size, 0)

  if said.is_empty() { return is_in_yard(way, yard) }
  earlier = said[..said.size - 1]
  last = said[said.size - 1]
  fits(yard, earlier, way) and knows(yard, earlier, way, last.question) == last.knew
}

// A child knows something if it's the same in every way that fits both what's been said and what
// they see.
pub spec fn knows(yard: Yard, said: [Exchange], way: Way, question: Question) -> Bool {
  decreases (said.size, 1)

  every other: Way {
    if fits(yard, said, other) and look_alike(yard, question.asked, way, other) {
      question.topic.is_same_in(way, other)
    }
  }
}

// Whether a way fits what's been said aloud, and has the right child, or nobody, in each place
// that's been looked into. That's all that the dealer goes by. A player also has their whispers.
pub spec fn fits_talk_and_places(
  yard: Yard,
  said: [Exchange],
  looked: [Place],
  truth: Way,
  way: Way,
) -> Bool {
  fits(yard, said, way) and every place in looked { way.child_at(place) == truth.child_at(place) }
}

// Some talk settles a round if it leaves only the truth, for someone who has looked in those
// places.
pub spec fn settles(yard: Yard, said: [Exchange], looked: [Place], truth: Way) -> Bool {
  every way: Way {
    fits_talk_and_places(yard, said, looked, truth, way) == (way == truth)
  }
}

// An outlook holds all that a child can see, and nothing else.
pub proof fn outlook_is_sight(yard: Yard, child: Child, one: Way, other: Way) {
  claim (outlook(yard, child, one) == outlook(yard, child, other))
    == look_alike(yard, child, one, other)
}

// Two ways that look alike to a child get the same answer from them, so an answer can't depend on
// anything but what they see and what's been said.
pub proof fn answers_use_only_eyes_and_ears(
  yard: Yard,
  said: [Exchange],
  one: Way,
  other: Way,
  question: Question,
) {
  require fits(yard, said, one) and fits(yard, said, other)
  require look_alike(yard, question.asked, one, other)
  claim knows(yard, said, one, question) == knows(yard, said, other, question)
}

// No child pleads ignorance of someone who's in plain sight.
pub proof fn seeing_is_knowing(yard: Yard, said: [Exchange], way: Way, asked: Child, seen: Child) {
  require yard.sees(way.place_of(asked), way.place_of(seen))
  claim knows(yard, said, way, Question { asked, topic: :where_is(seen) })
}

// A way that fits all the talk fitted it at each earlier moment too.
pub proof fn fits_so_far(yard: Yard, said: [Exchange], way: Way, count: Int) {
  require fits(yard, said, way) and 0 <= count <= said.size
  claim fits(yard, said[..count], way)

  if count < said.size { fits_so_far(yard, said[..said.size - 1], way, count) }
}
