// Choosing a level, dealing another round, and sharing this one.
import browser
import icons { Icon }
import widgets/toasts
import ./draft
import ./game
import ./profile
import ./rules/deal { Level }
import ./words

pub view LevelPicker() {
  <nav class="levels" aria-label="Levels">
    for level in Level.all {
      best = profile.best(level)
      <button
        class="plain level-{level.name}"
        aria-label="{level.label}, {best.with_noun("star", "stars")}"
        aria-current={if level == game.level { "true" }}
        data-tip={words.level_summary(level)}
        on.click={new_round(level)}
      >
        {level.label}
        <span class="best">"{"★".repeat(best)}" <i>"{"★".repeat(3 - best)}"</i></span>
      </button>
    }
  </nav>
}

pub action new_round(level: Level) {
  skip if running

  if game.is_under_way {
    if not await game.confirm("Give up this round?", accept: "Give up", decline: "Keep playing") {
      return
    }
  }

  game.start(level)
  draft.clear()
  Window.focus("table")
  Window.scroll_to("top")
}

pub view ShareButton() {
  <button
    class="ghost icon"
    aria-label="Copy a link to this round"
    data-tip="Copy a link to this round"
    on.click={await share()}
  >
    <Icon name={icons.link}/>
  </button>
}

fn share() {
  if await Clipboard.write(window.location.href) {
    toasts.show("Link copied. It deals this same round.", kind: :success)
  } else {
    toasts.show("This browser wouldn’t copy it. The page’s address is the link.", kind: :warning)
  }
}

// This isn't a toast, which on a phone would cover the button that closes How to play.
pub view LinkNotice() {
  if game.has_link_notice {
    <div class="alert warning link-notice" role="alert">
      <p>"That link doesn’t name a round, so here’s a new one."</p>
      <button class="ghost icon" aria-label="Dismiss" on.click={dismiss_notice()}>
        <Icon name={icons.x}/>
      </button>
    </div>
  }
}

fn dismiss_notice() {
  game.dismiss_link_notice()
  Window.focus("table")
}
