import ./samples { in_order, small_yard, where_is }
import ./yard { Sight, Yard }

test "a glimpse narrows the seeker's ways" {
  talk = Talk(small_yard())
  expect open_ways(talk, [], in_order()).size == 120
  expect open_ways(talk, [:shed, :oak], in_order()).size == 6
  expect open_ways(talk, [:shed, :oak, :tent, :hedge], in_order()) == [in_order()]
}

fn worst_case(talk: Talk, open: [Way], question: Question) -> Int {
  yeses = open.count(way => talk.answer(question, way))
  max(yeses, open.size - yeses)
}

test "no question splits the ways more evenly than the best one" {
  var talk = Talk(small_yard())
  talk.ask(where_is(:elsie, :cleo), in_order())
  open = open_ways(talk, [each(Place.shed, Place.tent, Place.barrel)], in_order())
  best = best_question(talk, open) else panic("no question was found")
  for asked in Child.all {
    for topic in topics_for(asked, talk.yard) {
      expect worst_case(talk, open, best) <= worst_case(talk, open, Question { asked, topic })
    }
  }
}

test "there's no best question when every answer can be foreseen" {
  expect best_question(Talk(small_yard()), [in_order()]) is none

  // Here everyone sees everyone, so every answer is yes.
  places = small_yard().places
  sights = places.flat_map(from => places.map(to => Sight { from, to }))
  talk = Talk(Yard { places, sights })
  expect best_question(talk, talk.ways) is none
}
