import ./samples { in_order, small_yard }

test "every way is listed once" {
  for (places, count) in [(4, 0), (5, 120), (6, 720), (7, 2520)] {
    ways = all_ways(Yard { places: Place.all[..places].list(), sights: [] })
    expect ways.size == count and Set.of(ways).size == count
  }
}

test "a place holds one child or nobody" {
  expect in_order().child_at(:tent) == :cleo
  expect in_order().child_at(:kennel) is none
}

test "a view may go only one way" {
  expect small_yard().seen_from(:oak) == [:shed, :tent]
  expect small_yard().seen_from(:tent) == [:hedge]
}
