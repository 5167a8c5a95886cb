// The notebook, which has a square for each child in each place.
import icons { Icon }
import ./confirm { confirm }
import ./game
import ./grid { Grid }
import ./rules/advice
import ./rules/marks { Square }
import ./rules/yard { Child }
import ./sound
import ./words

type Pencil = place | cross

// The label shows this to the pointer, and the switch to the keyboard.
const helper_tip =
  "Crosses out whatever the answers rule out. Without it, you can earn a third star."

var pencil = Pencil.place

live tips = if game.has_helper { reasons_for_crosses() } else { Map() }

fn reasons_for_crosses() -> Map<Square, Text> {
  var reasons = Map<Square, Text>()
  for child in Child.all {
    for place in game.yard.places {
      square = Square { child, place }
      if words.ruling_out(game.known, square) is some(reason) { reasons[square] = reason }
    }
  }

  reasons
}

pub view Notebook() {
  live standing = advice.advise(game.known)
  live advised = advice.warn_of_misfit(game.known, game.sheet, game.has_helper) else @standing

  <section class="paper light" aria-label="Notebook">
    <header>
      <h2>"Notebook"</h2>
      <p class="count"><b>{words.ways(game.open.size)}</b> " left"</p>
    </header>
    <Grid places={game.yard.places} sheet={game.sheet} tips={@tips} on.press={mark(value)}/>
    <div class="tools">
      <div class="segmented" role="group" aria-label="What a click on a square does">
        <button class="small" aria-pressed={@pencil == :place} on.click={@pencil = :place}>
          <Icon name={icons.map_pin}/> "Place"
        </button>
        <button class="small" aria-pressed={@pencil == :cross} on.click={@pencil = :cross}>
          <Icon name={icons.x}/> "Cross out"
        </button>
      </div>
      <label class="helper" data-tip={helper_tip}>
        <input
          type="checkbox"
          role="switch"
          data-tip={helper_tip}
          checked={game.has_helper}
          on.change={game.set_helper(checked)}
        />
        "Helper"
      </label>
    </div>
    <p class="advice" class.urgent={@advised is not :begin | :carry_on} role="status">
      {words.advising(@advised, game.known, game.has_helper)}
    </p>
    <button class="call" disabled={game.sheet.guess() is none} on.click={await call_out()}>
      <Icon name={icons.megaphone}/> "Call them out!"
    </button>
  </section>
}

// There's only one call, so a guess has to be confirmed while there's still time to ask.
fn call_out() {
  if game.open.size > 1 and game.known.can_ask() {
    detail = "There are still {words.ways(game.open.size)} that they could be hiding, and you get only one call."
    if not await confirm(
      "Call them out now?",
      detail: detail,
      accept: "Take the chance",
      decline: "Keep asking",
    ) {
      return
    }
  }

  game.call()
  if game.is_won { sound.cheer() } else { sound.clang() }
  Window.focus("result")

  // On a phone, this brings the map back into sight for the ending.
  Window.scroll_to("top")
}

fn mark(square: Square) {
  match @pencil {
    :place => game.toggle_placed(square)
    :cross => game.toggle_crossed(square)
  }
}
