// The children, the hiding places, and which places can see which.

pub table Pronoun | opening: Str | reflexive: Str {
  she             | "She"        | "herself"
  he              | "He"         | "himself"
}

pub table Child | label: Str | pronoun: Pronoun {
  ada           | "Ada"      | :she
  ben           | "Ben"      | :he
  cleo          | "Cleo"     | :she
  dev           | "Dev"      | :he
  elsie         | "Elsie"    | :she
}

pub table Place | label: Str | preposition: Str {
  shed          | "Shed"     | "in"
  oak           | "Oak"      | "up"
  tent          | "Tent"     | "in"
  hedge         | "Hedge"    | "behind"
  barrel        | "Barrel"   | "in"
  laundry       | "Laundry"  | "behind"
  kennel        | "Kennel"   | "in"
}

// Someone hiding at `from` can see who is at `to`, or that nobody is. It may not work in reverse.
pub data Sight { from: Place, to: Place }

// The places are listed in order round the fence. Everyone has this map.
pub data Yard { places: List<Place>, sights: List<Sight> }

// Every place has a view of itself, since children know where they are.
pub fn Yard.sees(self, from: Place, to: Place) -> Bool {
  from == to or @sights.has(Sight { from, to })
}

// The other places that can be seen from this one.
pub fn Yard.seen_from(self, from: Place) -> List<Place> {
  @places.filter(to => to != from and @sees(from, to))
}
