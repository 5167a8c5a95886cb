import ./samples { deal_of, in_order, small_yard }

test "every level deals a round that its solution settles" {
  set_time_limit(120s)
  seed: Seed = each(0, 1, 2, 3, 4, 5, 6, 7, 48_211, 999_999)
  for level in Level.all {
    dealt = deal_of(level, seed)
    expect dealt.yard.places.size == level.places and Set.of(dealt.glimpsed).size == level.glimpses

    var talk = Talk(dealt.yard)
    for exchange in dealt.solution {
      expect dealers_ways(talk, dealt.glimpsed, dealt.truth).size > 1
      talk.ask(exchange.question, dealt.truth)
    }

    for place in dealt.yard.places {
      expect 1 <= dealt.yard.seen_from(place).size <= level.places - 3
    }

    // Someone admits ignorance, and someone knows a thing that they didn't at the start.
    start = Talk(dealt.yard)
    expect talk.said.any(it => not it.knew)
    expect talk.said.any(it => it.knew and not start.answer(it.question, dealt.truth))

    expect talk.said == dealt.solution
    expect dealers_ways(talk, dealt.glimpsed, dealt.truth) == [dealt.truth]
  }
}

test "a seed always deals the same round, and another seed a different one" {
  expect deal(:teatime, 7) == deal(:teatime, 7)
  expect deal(:teatime, 7)?.yard != deal(:teatime, 8)?.yard
}

test "a glimpse narrows the dealer's ways" {
  talk = Talk(small_yard())
  expect dealers_ways(talk, [], in_order()).size == 120
  expect dealers_ways(talk, [:shed, :oak], in_order()).size == 6
  expect dealers_ways(talk, [:shed, :oak, :tent, :hedge], in_order()) == [in_order()]
}
