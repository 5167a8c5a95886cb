// Looking back on a round that's over. Each answer is explained, and the player can open each
// child's own notebook at any moment of it.
import widgets/tabs
import ./game
import ./grid { Grid }
import ./picture/faces { Portrait }
import ./rules/look_back
import ./rules/marks { Marks, Sheet }
import ./rules/question { Question }
import ./rules/talk { Talk }
import ./rules/way { Way }
import ./rules/yard { Child }
import ./words

// The child whose head the player is looking into.
pub var chosen = Child.ada

// It's empty until the round is over, since nothing needs it before then.
live moments: List<Talk> = if game.known.is_over() { look_back.moments(game.known) } else { [] }

pub fn explanation(turn: Int, question: Question) -> Text? {
  dealt = try game.revealed
  so_far = try @moments.slice(0, turn + 1)
  words.explaining(look_back.reason(so_far, question, dealt.truth), question, game.yard)
}

pub view LookBack(truth: Way) {
  var moment = 0

  live ways = @moments.get(@moment).map(talk => talk.ways_for(@chosen, truth)) else []
  live when = if @moment == 0 {
    "At the start"
  } else {
    "After {words.turn_name(game.known, @moment - 1)}"
  }

  <section class="paper light" aria-label="Inside their heads">
    <h2>"Inside their heads"</h2>
    <p class="lead">"Pick a child, and slide through the round."</p>
    <tabs.Tabs
      id="heads"
      class="heads"
      aria-label="Whose head"
      items={Child.all}
      selected={@chosen}
      on.select={@chosen = value}
    >
      view label(child) {
        <Portrait child={child}/> <span class="sr-only">{child.label}</span>
      }
    </tabs.Tabs>
    <tabs.Panel id="heads" class="mind">
      <p class="summary">
        "{@when}, {@chosen.label} had " <b>{words.ways(@ways.size)}</b> " in mind."
      </p>
      if not game.known.turns.is_empty() {
        <input
          type="range"
          aria-label="Moment"
          aria-valuetext={@when}
          min="0"
          max={game.known.turns.size}
          value={edit @moment}
        />
      }
      <Grid
        places={game.yard.places}
        sheet={Sheet { ways: @ways, marks: Marks() }}
        is_locked={true}
        on.press={}
      />
    </tabs.Panel>
  </section>
}
