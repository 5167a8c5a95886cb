import ./question { Topic, topics_for }
import ./samples { in_order, model_knows, small_yard, where_is, who_is_at }
import ./yard { Place, Sight }

test "at first a child knows only what's in sight" {
  talk = Talk(small_yard())
  expect talk.answer(where_is(:ada, :ben), in_order())
  expect not talk.answer(where_is(:ada, :cleo), in_order())
  expect talk.answer(who_is_at(:ben, :tent), in_order())
  expect not talk.answer(who_is_at(:cleo, :oak), in_order())
}

// Ben sees Ada and Cleo, so Elsie is behind the hedge or in the barrel. From the hedge she would
// have seen Cleo.
test "a no teaches the others something" {
  var talk = Talk(small_yard())
  everyone = Question { asked: :ben, topic: :everyone }
  expect not talk.answer(where_is(:ben, :elsie), in_order())
  expect not talk.answer(everyone, in_order())

  talk.ask(where_is(:elsie, :cleo), in_order())
  expect talk.said == [Exchange { question: where_is(:elsie, :cleo), knew: false }]
  expect talk.answer(where_is(:ben, :elsie), in_order())
  expect talk.answer(everyone, in_order())

  // There are 7 sight lines, and 6 ways to hide the other three for each.
  expect talk.ways.size == 120 - 7 * 6
}

test "a child who sees an empty place knows who is in it" {
  var yard = small_yard()
  yard.places.push(:kennel)
  yard.sights.push(Sight { from: :shed, to: :kennel })
  expect Talk(yard).answer(who_is_at(:ada, :kennel), in_order())
  expect not Talk(yard).answer(who_is_at(:ben, :kennel), in_order())
}

type Questions = List<Question> where it.size <= 6

test "the talk agrees with a slow model" (sights: List<Sight>, pick: u8, questions: Questions) {
  yard = Yard { places: small_yard().places, sights }
  var talk = Talk(yard), ways = all_ways(yard)
  truth = ways[pick % 120]
  for question in questions {
    knew = model_knows(yard, ways, truth, question)
    ways = ways.filter(way => model_knows(yard, ways, way, question) == knew)
    talk.ask(question, truth)
    expect talk.said.last()?.knew == knew and talk.ways == ways
  }
}

test "a child can be asked about the others, each place, and everyone" {
  topics = topics_for(:ada, small_yard())
  expect topics.size == 4 + 5 + 1 and not topics.has(Topic.where_is(:ada))
}
