// Dealing a round. A seed always gives the same round, so that it can be saved and shared.
import random
import ./logic { fits_talk_and_places, knows, settles }
import ./question { Exchange, is_offered }
import ./splitting { best_question }
import ./talk { Talk }
import ./way { Way, has_no_repeats, one_way_left }
import ./yard { Child, Place, Sight, Yard }

// `glimpses` is how many children the player sees hide, and `steps` is how far off the can is. The
// `whispers` are the player's alone, since the dealer asks everything aloud.
pub table Level | label: Str | places: Int | glimpses: Int | steps: Int | whispers: Int {
  noon          | "Noon"     | 5           | 2             | 5          | 1
  teatime       | "Teatime"  | 6           | 2             | 8          | 1
  sunset        | "Sunset"   | 7           | 2             | 10         | 2
  dusk          | "Dusk"     | 6           | 1             | 11         | 2
  night         | "Night"    | 6           | 0             | 13         | 3
}

pub type Seed = Int where 0 <= it <= 999_999

// Only this file can make a Deal, and only with questions in hand that settle it in time.
pub type Deal {
  pub readonly level: Level,
  pub readonly seed: Seed,
  pub readonly yard: Yard,
  pub readonly truth: Way,
  pub readonly glimpsed: List<Place>,
  pub readonly solution: List<Exchange>,
}
  claim settles(@yard, @solution, @glimpsed, @truth)
  claim @solution.size <= @level.steps
  // The player can ask each of those questions.
  claim every exchange in @solution { is_offered(@yard, exchange.question) }
  // The yard and the glimpses are the level's, and each glimpse is of a different child.
  claim @yard.places.size == @level.places and has_no_repeats(@yard.places)
  claim @glimpsed.size == @level.glimpses and has_no_repeats(@glimpsed)
  claim every place in @glimpsed { @truth.child_at(place) is not none }
  // The glimpses alone don't settle it.
  claim not settles(@yard, [], @glimpsed, @truth)
  // Someone admits ignorance, and someone knows a thing that they didn't at the start.
  claim any exchange in @solution { not exchange.knew }
  claim any exchange in @solution {
    exchange.knew and not knows(@yard, [], @truth, exchange.question)
  }

// The hardest level turns down most yards. If the tries ever run out, the page takes another seed.
const max_tries = 1000

pub fn deal(level: Level, seed: Seed) -> Deal? {
  claim if result is some(dealt) { dealt.level == level and dealt.seed == seed }

  var rng = random.stream(seed, Int(level))
  for _ in 0..max_tries {
    yard = random_yard(edit rng, level.places)
    start = Talk(yard)

    // `below` is promised to give the same numbers in later releases of Stet, and `choice` isn't.
    truth = start.ways[rng.below(start.ways.size)]
    glimpsed = rng.sample(Child.all, level.glimpses).map(child => truth.place_of(child))
    solution = solve(start, glimpsed, truth, level.steps) else continue
    if is_a_riddle(start, solution, truth) {
      return Deal { level, seed, yard, truth, glimpsed, solution }
    }
  }

  none
}

// Plays the round as a careful player would, with no look at the truth but for the answers.
fn solve(start: Talk, glimpsed: [Place], truth: Way, steps: Int) -> List<Exchange>? {
  proved require start.said.is_empty() and has_no_repeats(start.yard.places)
  claim if result is some(said) {
    settles(start.yard, said, glimpsed, truth) and said.size <= steps
  }

  claim if result is some(said) {
    every exchange in said { is_offered(start.yard, exchange.question) }
  }

  claim if result is some(said) and settles(start.yard, [], glimpsed, truth) { said.is_empty() }

  var talk = start
  while talk.said.size <= steps {
    open = dealers_ways(talk, glimpsed, truth)
    if open == [truth] { return talk.said }
    talk.ask(try best_question(talk, open), truth)
  }

  none
}

// The ways that the dealer can't rule out. It never whispers or peeks, so a player may have fewer,
// which are `Known.open`. The children don't know of the glimpses, so `talk.ways` has more.
fn dealers_ways(talk: Talk, glimpsed: [Place], truth: Way) -> List<Way> {
  claim every way: Way {
    result.has(way) == fits_talk_and_places(talk.yard, talk.said, glimpsed, truth, way)
  }

  claim if has_no_repeats(talk.yard.places) { has_no_repeats(result) }
  claim if has_no_repeats(talk.yard.places) {
    (result == [truth]) == settles(talk.yard, talk.said, glimpsed, truth)
  }

  open =
    talk.ways.filter(way => glimpsed.all(place => way.child_at(place) == truth.child_at(place)))
  proof if has_no_repeats(open) and open.has(truth) { one_way_left(open, truth) }
  open
}

// A good round has someone admit ignorance, and someone know a thing only from listening.
fn is_a_riddle(start: Talk, solution: [Exchange], truth: Way) -> Bool {
  solution.any(exchange => not exchange.knew)
    and solution.any(exchange => exchange.knew and not start.answer(exchange.question, truth))
}

// A place sees at least one other, and has at least two out of sight, so that nobody starts out
// knowing everything.
fn random_yard(edit rng: random.Rng, size: Int) -> Yard {
  proved require 0 <= size <= 7
  claim result.places.size == size and has_no_repeats(result.places)

  places = rng.sample(Place.all, size)
  loop {
    yard = Yard { places, sights: random_sights(edit rng, places) }
    if places.all(place => 1 <= yard.seen_from(place).size <= min(3, size - 3)) { return yard }
  }
}

// One more line than there are places is enough to reason with, and few enough to read on a map.
fn random_sights(edit rng: random.Rng, places: [Place]) -> List<Sight> {
  var lines = List<Sight>()
  for at, from in places {
    for to in places[at + 1..] { lines.push(Sight { from, to }) }
  }

  var sights = List<Sight>()
  for line in rng.sample(lines, places.size + 1) {
    back = Sight { from: line.to, to: line.from }
    match rng.below(4) {
      0 => sights.push(line)
      1 => sights.push(back)
      else => sights.extend([line, back])
    }
  }

  sights
}
