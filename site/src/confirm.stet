// Asking the player whether they're sure.
import widgets/dialog
import ./game

// Asks the player about the round as it stands. If that moves on first, as it can at Back, the
// question goes and counts as declined.
pub fn confirm(title: Str, detail: Str = "", accept: Str, decline: Str) -> Bool {
  asked_about = game.progress
  await race(
    () => await dialog.confirm(title, detail: detail, accept: accept, decline: decline),
    () => {
      await until game.progress != asked_about
      false
    },
  )
}
