// The player's pencil marks, and the grid that shows them beside what's known for certain.
import ./way { Way }
import ./yard { Child, Place }

// One square of the notebook, which stands for this child hiding in this place.
pub data Square { child: Child, place: Place }

pub fn Square.holds_in(self, way: Way) -> Bool { way.place_of(@child) == @place }

fn Square.is_in_line_with(self, other: Square) -> Bool {
  @child == other.child or @place == other.place
}

// The player can't put a child in two places, or two children in one.
pub type Marks { pub readonly placed: List<Square> = [], pub readonly crossed: List<Square> = [] }
  claim every one in @placed {
    every other in @placed {
      one == other or (one.child != other.child and one.place != other.place)
    }
  }

pub fn Marks.new() -> Marks { Marks {} }

// Puts a child in a place, and turns out whoever was there. A second press takes them out again.
pub fn Marks.toggle_placed(edit self, square: Square) {
  claim @placed.has(square) != old @placed.has(square)

  was_placed = @placed.has(square)
  @placed.retain(other => not other.is_in_line_with(square))
  @crossed.retain(other => other != square)
  if not was_placed { @placed.push(square) }
}

pub fn Marks.toggle_crossed(edit self, square: Square) {
  was_crossed = @crossed.has(square)
  @placed.retain(other => other != square)
  @crossed.retain(other => other != square)
  if not was_crossed { @crossed.push(square) }
}

// `open` has how many of the ways that fit the player's placements have the child there too.
pub type Status = certain | ruled_out | placed | crossed | open(ways: Int)

// The marks laid over some ways. A mark on a square that those ways decide is ignored.
pub data Sheet { ways: List<Way>, marks: Marks }

pub fn Sheet.status(self, square: Square) -> Status {
  claim (result == :ruled_out) == every way in @ways { way.place_of(square.child) != square.place }
  claim (result == :certain)
    == (not @ways.is_empty() and every way in @ways { way.place_of(square.child) == square.place })
  claim if result == :placed { @marks.placed.has(square) }
  claim if result == :crossed { @marks.crossed.has(square) }

  if not @ways.any(way => square.holds_in(way)) { return :ruled_out }
  if @ways.all(way => square.holds_in(way)) { return :certain }
  if @marks.placed.has(square) { return :placed }
  if @marks.crossed.has(square) { return :crossed }
  :open(@fitting(@ways).count(way => square.holds_in(way)))
}

// The placements that count.
fn Sheet.supposed(self) -> List<Square> {
  @marks.placed.filter(square => @ways.any(way => square.holds_in(way)))
}

// Those of `ways` that agree with the player's placements.
pub fn Sheet.fitting(self, ways: [Way]) -> List<Way> {
  supposed = @supposed()
  ways.filter(way => supposed.all(square => square.holds_in(way)))
}

// Where the notebook has a child, whether that's certain or only supposed.
pub fn Sheet.place_of(self, child: Child) -> Place? {
  claim every place: Place {
    (result == place) == (@status(Square { child, place }) is :certain | :placed)
  }

  first = (try @ways.first()).place_of(child)
  if @ways.all(way => way.place_of(child) == first) { return first }
  @supposed().first_where(square => square.child == child)?.place
}

// So the map never shows two children in one place.
pub proof fn nobody_is_shown_sharing(sheet: Sheet, one: Child, other: Child) {
  require one != other
  claim sheet.place_of(one) is none or sheet.place_of(one) != sheet.place_of(other)
}

// The way that the notebook spells out, once it has a place for everyone.
pub fn Sheet.guess(self) -> Way? {
  claim (result is none) == any child: Child { @place_of(child) is none }
  claim if result is some(way) {
    every child: Child { @place_of(child) == way.place_of(child) }
  }

  way.from_places(
    try @place_of(:ada),
    try @place_of(:ben),
    try @place_of(:cleo),
    try @place_of(:dev),
    try @place_of(:elsie),
  )
}
