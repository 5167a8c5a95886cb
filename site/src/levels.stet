// Choosing a level, and starting another round.
import ./confirm { confirm }
import ./game
import ./link
import ./profile
import ./rules/deal { Level }
import ./words

pub view LevelPicker() {
  <nav class="levels" aria-label="Levels">
    for level in Level.all {
      best = profile.best(level)
      <button
        class="plain level-{level.name}"
        aria-label="{level.label}, {best.with_noun("star", "stars")}"
        aria-current={if level == game.level { "true" }}
        data-tip={words.level_summary(level)}
        on.click={new_round(level)}
      >
        {level.label}
        <span class="best">"{"★".repeat(best)}" <i>"{"★".repeat(3 - best)}"</i></span>
      </button>
    }
  </nav>
}

pub action new_round(level: Level) {
  skip if running

  if game.is_under_way {
    if not await confirm("Give up this round?", accept: "Give up", decline: "Keep playing") {
      return
    }
  }

  game.start(level)
  link.hide_notice()
  Window.focus("table")
  Window.scroll_to("top")
}
