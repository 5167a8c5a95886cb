// The button that copies a round's link, and the notice that a link didn't open its round.
import browser
import icons { Icon }
import widgets/toasts
import ./address
import ./game
import ./rules/code

// Whether the player is being told that this round isn't the one that their link asked for.
var has_notice = address.round_name is some(asked) and code.parse(asked)?.text() != game.name

pub fn hide_notice() { @has_notice = false }

pub view LinkButton() {
  <button
    class="ghost icon"
    aria-label="Copy a link to this round"
    data-tip="Copy a link to this round"
    on.click={await copy_link()}
  >
    <Icon name={icons.link}/>
  </button>
}

fn copy_link() {
  if await Clipboard.write(window.location.href) {
    toasts.show("Link copied. It deals this same round.", kind: :success)
  } else {
    toasts.show("This browser wouldn’t copy it. The page’s address is the link.", kind: :warning)
  }
}

// This isn't a toast, which on a phone would cover the button that closes How to play.
pub view LinkNotice() {
  if @has_notice {
    <div class="alert warning link-notice" role="alert">
      <p>"That link doesn’t name a round, so here’s a new one."</p>
      <button class="ghost icon" aria-label="Dismiss" on.click={dismiss_notice()}>
        <Icon name={icons.x}/>
      </button>
    </div>
  }
}

fn dismiss_notice() {
  hide_notice()
  Window.focus("table")
}
