// After the round, the player can open each child's own notebook at any moment of it.
import widgets/tabs
import ./game
import ./grid { Grid }
import ./picture/faces { Portrait }
import ./review
import ./rules/marks { Marks, Sheet }
import ./rules/way { Way }
import ./rules/yard { Child }
import ./words

pub view Heads(truth: Way) {
  var moment = 0

  live ways = review.moments.get(@moment).map(talk => talk.ways_for(review.child, truth)) else []
  live when = if @moment == 0 {
    "At the start"
  } else {
    "After {words.turn_name(game.known, @moment - 1)}"
  }

  <section class="paper light" aria-label="Inside their heads">
    <h2>"Inside their heads"</h2>
    <p class="lead">"Pick a child, and slide through the round."</p>
    <tabs.Tabs
      id="heads"
      class="heads"
      aria-label="Whose head"
      items={Child.all}
      selected={review.child}
      on.select={review.choose(value)}
    >
      view label(child) {
        <Portrait child={child}/> <span class="sr-only">{child.label}</span>
      }
    </tabs.Tabs>
    <tabs.Panel id="heads" class="mind">
      <p class="summary">
        "{@when}, {review.child.label} had " <b>{words.ways(@ways.size)}</b> " in mind."
      </p>
      if not game.known.turns.is_empty() {
        <input
          type="range"
          aria-label="Moment"
          aria-valuetext={@when}
          min="0"
          max={game.known.turns.size}
          value={edit @moment}
        />
      }
      <Grid
        places={game.yard.places}
        sheet={Sheet { ways: @ways, marks: Marks() }}
        is_locked={true}
        on.press={}
      />
    </tabs.Panel>
  </section>
}
