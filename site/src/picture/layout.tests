import ../rules/samples { small_yard }
import ../rules/yard { Sight }

test "two places that see each other share one line" {
  expect lines(small_yard()).map(line => (line.from, line.to, line.is_mutual)) == [
    (:shed, :oak, true), (:oak, :tent, false), (:tent, :hedge, true), (:hedge, :barrel, false),
    (:barrel, :shed, false),
  ]
}

test "every line has room for its arrows, and clears the places that it doesn't join" {
  places = Place.all[..each(5, 6, 7)].list()
  sights = places.flat_map(from => places.filter(to => to != from).map(to => Sight { from, to }))
  yard = Yard { places, sights }
  for line in lines(yard) {
    expect line.length() > 60.0
    for place in places.filter(it => it != line.from and it != line.to) {
      for along in 0..=100 {
        point = line.start.toward(line.end, line.length() * F64(along) / 100.0)
        expect point.distance_to(position(yard, place)) > place_radius
      }
    }
  }
}
