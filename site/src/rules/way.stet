// A way is one way that the five children could be hiding. All the reasoning in the game, by the
// children and by the player, is a matter of ruling ways out.
import ./yard { Child, Place, Yard }

// Each hiding place holds at most one child, so a way that puts two together can't be made.
pub data Way { ada: Place, ben: Place, cleo: Place, dev: Place, elsie: Place }
  where are_apart(ada, ben, cleo, dev, elsie)

fn are_apart(a: Place, b: Place, c: Place, d: Place, e: Place) -> Bool {
  a != b
    and a != c
    and a != d
    and a != e
    and b != c
    and b != d
    and b != e
    and c != d
    and c != e
    and d != e
}

// This is none if two of the places are the same.
pub fn from_places(ada: Place, ben: Place, cleo: Place, dev: Place, elsie: Place) -> Way? {
  if are_apart(ada, ben, cleo, dev, elsie) { Way { ada, ben, cleo, dev, elsie } } else { none }
}

pub fn Way.place_of(self, child: Child) -> Place {
  match child {
    :ada => @ada
    :ben => @ben
    :cleo => @cleo
    :dev => @dev
    :elsie => @elsie
  }
}

pub fn Way.child_at(self, place: Place) -> Child? {
  claim every child: Child { (result == child) == (@place_of(child) == place) }

  Child.all.first_where(child => @place_of(child) == place)
}

pub proof fn nobody_shares_a_place(way: Way, one: Child, other: Child) {
  claim one == other or way.place_of(one) != way.place_of(other)
}

pub spec fn is_in_yard(way: Way, yard: Yard) -> Bool {
  every child: Child { yard.places.has(way.place_of(child)) }
}

pub spec fn has_no_repeats<T: Equal>(items: [T]) -> Bool {
  every later in 0..items.size {
    every earlier in 0..later { items[earlier] != items[later] }
  }
}

// So "1 way left" means the same as being certain.
pub proof fn one_way_left(ways: [Way], truth: Way) {
  require has_no_repeats(ways) and ways.has(truth)
  claim (ways.size == 1) == every way in ways { way == truth }
}

pub fn all_ways(yard: Yard) -> List<Way> {
  claim every way: Way { result.has(way) == is_in_yard(way, yard) }
  claim if has_no_repeats(yard.places) { has_no_repeats(result) }

  places = yard.places
  choices = pairs(places, pairs(places, pairs(places, pairs(places, places))))
  var ways = List<Way>()
  for at, choice in choices {
    invariant every way: Way { ways.has(way) == choices[..at].has(as_choice(way)) }
    invariant if has_no_repeats(choices) { has_no_repeats(ways) }

    (ada, (ben, (cleo, (dev, elsie)))) = choice
    if from_places(ada, ben, cleo, dev, elsie) is some(way) { ways.push(way) }
  }

  ways
}

spec fn as_choice(way: Way) -> (Place, (Place, (Place, (Place, Place)))) {
  (way.ada, (way.ben, (way.cleo, (way.dev, way.elsie))))
}

// Pairs each of the places with each of the others.
fn pairs<T: Equal + Copy + Owned>(places: [Place], others: [T]) -> List<(Place, T)> {
  claim every pair: (Place, T) {
    result.has(pair) == (places.has(pair.0) and others.has(pair.1))
  }

  claim if has_no_repeats(places) and has_no_repeats(others) { has_no_repeats(result) }

  var found = List<(Place, T)>()
  for place in places { found.append(others.map(other => (place, other))) }

  found
}
