import ./samples { in_order, sample_deal, sample_round, small_yard, where_is, who_is_at }
import ./yard { Sight }

test "a yes is put down to sight, or to the answer that gave it away" {
  var round = sample_round()
  round.peek(:shed)
  round.ask(where_is(:ben, :ada))
  round.ask(where_is(:ada, :cleo))
  (talks, truth) = (moments(round.known), sample_deal().truth)
  expect talks.size == 4 and talks[1] == talks[0] and talks[3] == round.known.talk
  expect reason(talks, where_is(:ben, :cleo), truth) == :in_sight
  expect reason(talks, who_is_at(:ben, :kennel), truth) == :in_sight
  expect reason(talks, where_is(:dev, :elsie), truth) == :overheard(1)
  expect reason(talks[..2], where_is(:dev, :elsie), truth) is :unsure(ways) and ways.size == 2
}

test "a child who sees all but one of the others knows the last by elimination" {
  var yard = small_yard()
  yard.sights.push(Sight { from: :oak, to: :hedge })
  expect reason([Talk(yard)], where_is(:ben, :elsie), in_order()) == :by_elimination
}

test "a child has everyone in sight only if they see all four of the others" {
  everyone = Question { asked: :ben, topic: :everyone }
  var yard = small_yard()
  yard.sights.push(Sight { from: :oak, to: :hedge })
  expect reason([Talk(yard)], everyone, in_order()) == :by_elimination
  yard.sights.push(Sight { from: :oak, to: :barrel })
  expect reason([Talk(yard)], everyone, in_order()) == :in_sight
}
