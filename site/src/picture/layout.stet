// Where things go on the map.
import math { tau }
import ../rules/yard { Place, Yard }

pub const width = 800.0
pub const height = 770.0

// A hiding place's picture and sign fit within this distance of its middle.
pub const place_radius = 72.0

pub data Point { x: F64, y: F64 }

pub fn Point.distance_to(self, other: Point) -> F64 { (other.x - @x).hypot(other.y - @y) }

fn Point.toward(self, other: Point, distance: F64) -> Point {
  share = distance / @distance_to(other)
  Point { x: @x + (other.x - @x) * share, y: @y + (other.y - @y) * share }
}

// The places stand in a ring, so that no sight line has to pass through a third one.
pub fn position(yard: Yard, place: Place) -> Point {
  index = yard.places.find(place) else panic("that place isn't in this yard")
  angle = tau * F64(index) / F64(yard.places.size)
  Point { x: width / 2.0 + 312.0 * angle.sin(), y: 384.0 - 232.0 * angle.cos() }
}

// One line stands for the view in both directions between two places.
pub data Line { from: Place, to: Place, is_mutual: Bool, start: Point, end: Point }

pub fn lines(yard: Yard) -> List<Line> {
  yard.sights.filter_map(sight => {
    is_mutual = yard.sees(sight.to, sight.from)
    if is_mutual and Int(sight.from) > Int(sight.to) { return none }
    (from, to) = (position(yard, sight.from), position(yard, sight.to))
    (start, end) = (from.toward(to, place_radius), to.toward(from, place_radius))
    Line { from: sight.from, to: sight.to, is_mutual, start, end }
  })
}

pub fn Line.length(self) -> F64 { @start.distance_to(@end) }

pub fn Line.degrees(self) -> F64 { (@end.y - @start.y).atan2(@end.x - @start.x) * 360.0 / tau }

// How far along the garden path a step is. Step 0 is the gate, and the last is beside the can.
pub fn step_x(step: Int, steps: Int) -> F64 { 50.0 + 630.0 * F64(step) / F64(steps) }
