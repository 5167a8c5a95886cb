// The map of the yard, with its hiding places and the sight lines between them.
import ./draft
import ./game
import ./look_back
import ./picture/faces { Face }
import ./picture/layout { Line }
import ./picture/path { GardenPath, Outcome }
import ./picture/places { PlacePicture }
import ./picture/scenery { Scenery }
import ./rules/marks { Square }
import ./rules/question { Topic }
import ./rules/yard { Child, Place }
import ./words

// The place whose view is lit up, because the pointer or the focus is on it, or it was tapped.
var pointed: Place? = none

// Whether the last press on the map was a finger's or a pen's. Not every browser's click says so.
var is_tap = false

live lit = lit_place()

// After the round, it's otherwise the view of the child whose head is open.
fn lit_place() -> Place? {
  if @pointed is some(place) and game.yard.places.has(place) { return place }
  if game.known.is_over() { game.shown_place(look_back.chosen) } else { none }
}

live outcome: Outcome = if game.is_won {
  :caught
} else if game.known.is_over() {
  :kicked
} else {
  :undecided
}

pub view YardMap() {
  <figure class="map level-{game.level.name}" class.won={@outcome == :caught}>
    <svg
      viewBox="0 0 {layout.width} {layout.height}"
      role="group"
      aria-label="Map of the yard"
      on.pointerdown={@is_tap = event.touch or event.pen}
    >
      <Scenery/>
      for line in layout.lines(game.yard) key (line.from, line.to) { <SightLine line={line}/> }
      for place in game.yard.places { <HidingPlace place={place}/> }
      <GardenPath steps={game.level.steps} steps_left={game.known.steps_left()} outcome={@outcome}/>
      <text class="banner" x="400" y="38">
        match @outcome {
          :undecided => "{words.distance(game.known.steps_left())}"
          :caught => "Olly olly oxen free!"
          :kicked => "Clang!"
        }
      </text>
    </svg>
    <figcaption>
      if @lit is some(place) {
        {words.view_from(game.yard, place)}
      } else {
        "An arrow points at what a hiding place can see. Some views go only one way."
      }
    </figcaption>
  </figure>
}

view SightLine(line: Line) {
  live is_lit = @lit == line.from or (line.is_mutual and @lit == line.to)

  <g
    class="sight"
    class.lit={@is_lit}
    class.dim={@lit is not none and not @is_lit}
    class.mutual={line.is_mutual}
    data-from={line.from.name}
    data-to={line.to.name}
    transform="translate({line.start.x} {line.start.y}) rotate({line.degrees()})"
  >
    <line x1={if line.is_mutual { 12 } else { 0 }} x2={line.length() - 12.0}/>
    <path transform="translate({line.length()})" d="M0 0L-20-10L-16 0L-20 10Z"/>
    if line.is_mutual { <path d="M0 0L20-10L16 0L20 10Z"/> }
  </g>
}

// A tap may be the player's only way to look, so it chooses nothing. It has to light the view
// again, since the finger leaves the place before the click comes.
fn click_on(place: Place) {
  if @is_tap { @pointed = place } else { draft.choose_topic(:who_is_at(place)) }
}

view HidingPlace(place: Place) {
  live point = layout.position(game.yard, place)

  <g
    class="place"
    class.seen={@lit is some(from) and game.yard.sees(from, place)}
    class.chosen={draft.topic == Topic.who_is_at(place)}
    data-place={place.name}
    transform="translate({@point.x} {@point.y})"
    tabindex="0"
    role="button"
    aria-label={words.view_from(game.yard, place)}
    on.pointerenter={@pointed = place}
    on.pointerleave={@pointed = none}
    on.focus={@pointed = place}
    on.blur={@pointed = none}
    on.click={click_on(place)}
    on.keydown.enter={draft.choose_topic(:who_is_at(place))}
    on.keydown.space.prevent={draft.choose_topic(:who_is_at(place))}
  >
    <circle class="glow" r={layout.place_radius}/>
    <g class="picture"><PlacePicture place={place}/></g>
    <rect class="sign" x="-50" y="22" width="100" height="28" rx="14"/>
    <text class="name" y="43">{place.label}</text>
    for child in Child.all if game.shown_place(child) == place {
      <Hider
        child={child}
        is_supposed={
          not game.known.is_over() and game.sheet.status(Square { child, place }) == :placed
        }
      />
    }
  </g>
}

// A child whom the player has only placed has a dashed ring.
view Hider(child: Child, is_supposed: Bool) {
  <g class="hider" class.supposed={is_supposed}>
    <circle r="27"/>
    <Face child={child}/>
  </g>
}
