// What the tests of the rules share: a small yard that can be worked through by hand, dealt rounds,
// and a slow model of what a child knows.
import ./deal { Deal, Level, Seed, deal }
import ./question { Question }
import ./round { Round }
import ./way { Way }
import ./yard { Child, Place, Sight, Yard }

// shed <-> oak -> tent <-> hedge -> barrel -> shed
pub fn small_yard() -> Yard {
  Yard {
    places: [:shed, :oak, :tent, :hedge, :barrel],
    sights: [
      Sight { from: :shed, to: :oak },
      Sight { from: :oak, to: :shed },
      Sight { from: :oak, to: :tent },
      Sight { from: :tent, to: :hedge },
      Sight { from: :hedge, to: :tent },
      Sight { from: :hedge, to: :barrel },
      Sight { from: :barrel, to: :shed },
    ],
  }
}

// Ada is in the shed, Ben up the oak, Cleo in the tent, Dev behind the hedge and Elsie in the
// barrel.
pub fn in_order() -> Way {
  Way { ada: :shed, ben: :oak, cleo: :tent, dev: :hedge, elsie: :barrel }
}

pub fn where_is(asked: Child, sought: Child) -> Question {
  Question { asked, topic: :where_is(sought) }
}

pub fn who_is_at(asked: Child, place: Place) -> Question {
  Question { asked, topic: :who_is_at(place) }
}

pub fn deal_of(level: Level, seed: Seed) -> Deal {
  deal(level, seed) else panic("nothing was dealt")
}

pub fn round_of(level: Level, seed: Seed) -> Round { Round(deal_of(level, seed)) }

// The first level's round for seed 2, in which the player has seen Ben and Dev hide.
//
//     Ada    tent     sees the shed
//     Ben    kennel   sees the oak
//     Cleo   oak      sees the shed and the tent
//     Dev    laundry  sees the oak and the tent
//     Elsie  shed     sees the oak and the tent
pub fn sample_deal() -> Deal { deal_of(:noon, 2) }

pub fn sample_round() -> Round { Round(sample_deal()) }

// This model shares no reasoning with the code. It compares every way with every other.
pub fn model_knows(yard: Yard, ways: [Way], truth: Way, question: Question) -> Bool {
  here = truth.place_of(question.asked)
  in_sight = [here].list() + yard.sights.filter(it => it.from == here).map(it => it.to)
  imagined = ways.filter(way => in_sight.all(place => way.child_at(place) == truth.child_at(place)))
  match question.topic {
    :where_is(child) => Set.of(imagined.map(way => way.place_of(child))).size == 1
    :who_is_at(place) => Set.of(imagined.map(way => way.child_at(place))).size == 1
    :everyone => imagined.size == 1
  }
}
