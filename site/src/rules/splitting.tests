import ./samples { in_order, small_yard, where_is }
import ./yard { Place, Sight, Yard }

fn worst_case(talk: Talk, open: [Way], question: Question) -> Int {
  yeses = open.count(way => talk.answer(question, way))
  max(yeses, open.size - yeses)
}

test "no question splits the ways more evenly than the best one" {
  var talk = Talk(small_yard())
  talk.ask(where_is(:elsie, :cleo), in_order())
  glimpsed = each(Place.shed, Place.tent, Place.barrel)
  open = talk.ways.filter(way => way.child_at(glimpsed) == in_order().child_at(glimpsed))
  best = best_question(talk, open) else panic("no question was found")
  for asked in Child.all {
    for topic in topics_for(asked, talk.yard) {
      expect worst_case(talk, open, best) <= worst_case(talk, open, Question { asked, topic })
    }
  }
}

test "there's no best question when every answer can be foreseen" {
  expect best_question(Talk(small_yard()), [in_order()]) is none

  // Here everyone sees everyone, so every answer is yes.
  places = small_yard().places
  sights = places.flat_map(from => places.map(to => Sight { from, to }))
  talk = Talk(Yard { places, sights })
  expect best_question(talk, talk.ways) is none
}
