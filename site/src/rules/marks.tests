import ./samples { in_order, small_yard }
import ./way { all_ways }

fn at(child: Child, place: Place) -> Square { Square { child, place } }

// Ada is known to be in the shed and Ben up the oak, which leaves six ways.
fn sheet(placed: [Square]) -> Sheet {
  var marks = Marks()
  for square in placed { marks.toggle_placed(square) }
  ways = all_ways(small_yard()).filter(way => way.ada == :shed and way.ben == :oak)
  Sheet { ways, marks }
}

test "placing a child moves them, and turns out whoever was there" {
  expect sheet([at(:cleo, :tent), at(:dev, :hedge), at(:cleo, :hedge)]).marks.placed
    == [at(:cleo, :hedge)]
  expect sheet([at(:cleo, :tent), at(:cleo, :tent)]).marks.placed.is_empty()
}

test "a square has a cross or a child, and not both" {
  var marks = Marks()
  marks.toggle_placed(at(:cleo, :tent))
  marks.toggle_crossed(at(:cleo, :tent))
  expect marks.placed.is_empty() and marks.crossed == [at(:cleo, :tent)]
  marks.toggle_placed(at(:cleo, :tent))
  expect marks.crossed.is_empty() and marks.placed == [at(:cleo, :tent)]
}

test "a square counts the ways that fit it and the placements" {
  expect sheet([]).status(at(:ada, :shed)) == :certain
  expect sheet([]).status(at(:cleo, :shed)) == :ruled_out
  expect sheet([]).status(at(:dev, :hedge)) == :open(2)
  expect sheet([at(:cleo, :tent)]).status(at(:dev, :hedge)) == :open(1)
  expect sheet([at(:cleo, :tent)]).status(at(:dev, :tent)) == :open(0)
}

test "a placement that's been ruled out is ignored" {
  stale = sheet([at(:cleo, :shed)])
  expect stale.place_of(:cleo) is none and stale.status(at(:dev, :hedge)) == :open(2)
}

test "there's a guess once everyone has a place" {
  expect sheet([at(:cleo, :tent), at(:dev, :hedge)]).guess() is none
  expect sheet([at(:cleo, :tent), at(:dev, :hedge), at(:elsie, :barrel)]).guess() == in_order()
}
