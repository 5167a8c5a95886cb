// The rounds that a tab has opened, which it keeps until it's closed.
import storage
import ./rules/saved { Saved }

// `on.outside_change` runs when Back wakes this page, and a later page in the tab has saved.
pub helper tab_saves(on.outside_change) {
  // Each round is kept by its name, so that following a link to another one loses nothing.
  live rounds = storage.slot(
    "rounds",
    Map<Text, Saved>(),
    area: :session,
    on.outside_change: on.outside_change(),
  )

  // This chooses the round for an address that names none, so only its name is written. It's a
  // Saved because the first releases had no `rounds`, and kept their one round here.
  live latest = storage.slot("round", Saved {}, area: :session)

  pub live latest_name = @latest.value.code

  pub fn find(name: Str) -> Saved? { @rounds.value.get(name) }

  // What a page that's loading starts from. It's blank if the tab hasn't opened this round.
  pub fn starting_point(name: Str) -> Saved {
    find(name) else if @latest_name == name { @latest.value } else { Saved {} }
  }

  pub fn keep(saved: Saved) {
    @rounds.change(it => it[saved.code] = copy saved)
    @latest.set(Saved { code: saved.code })
  }
}
