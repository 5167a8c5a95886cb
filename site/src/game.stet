// The round that's being played. Each tab has its own, and keeps those that it has left.
import ./address
import ./draft
import ./profile
import ./rules/advice
import ./rules/code
import ./rules/deal { Deal, Level }
import ./rules/marks { Marks, Square }
import ./rules/move { Move }
import ./rules/question { Question }
import ./rules/round { Round }
import ./rules/saved { Play, Saved }
import ./rules/yard { Child, Place }
import ./saves { tab_saves }

live saves = tab_saves(on.outside_change: catch_up())

// The views get `known`, and never the round itself.
var play = first_play()

pub live known = @play.round.known
pub live yard = @known.talk.yard
pub live level = @known.level
pub live name = @play.round.code().text()
pub live has_helper = @play.has_helper
pub live revealed = @play.round.revealed()
pub live is_won = @play.round.is_won()
pub live stars = @play.round.stars(@play.was_helped)

// The ways that the player could still believe in.
pub live open = @known.open()

pub live sheet = advice.sheet_for(@known, @play.marks, @has_helper)

// The play as it's saved. It has the player's own moves and marks, and none of the answers.
pub live progress = Saved.of(@play)

// Whether a new round would take the place of some unfinished work.
pub live is_under_way =
  not @known.is_over() and (not @known.turns.is_empty() or @play.marks != Marks())

// Where the map shows a child. It has the truth only once the round is over.
pub fn shown_place(child: Child) -> Place? {
  if @revealed is some(dealt) { dealt.truth.place_of(child) } else { @sheet.place_of(child) }
}

// Each turn, call, new round and waking goes through here. A half-made question was meant for the
// round as it stood, so it goes, and a double click can't spend two steps.
fn move_on(change: fn(edit Play)) {
  change(edit @play)
  draft.clear()
}

pub fn start(level: Level) {
  round = Round(random_deal(level))
  move_on(it => it = Play { round, marks: Marks(), has_helper: it.has_helper, was_helped: false })
}

pub fn make(move: Move) { move_on(it => it.round.make(move)) }

// The call is whatever the notebook shows at this moment.
pub fn call() {
  guess = @sheet.guess() else panic("the notebook has to have a place for everyone")
  move_on(it => it.round.call(guess))
  profile.record(@level, @stars.size)
}

pub live hint = advice.hint(@known)

pub fn take_hint() -> Question? {
  if @hint is not none { @play.was_helped = true }
  @hint
}

pub fn toggle_placed(square: Square) { @play.marks.toggle_placed(square) }

pub fn toggle_crossed(square: Square) { @play.marks.toggle_crossed(square) }

pub fn set_helper(is_on: Bool) {
  @play.has_helper = is_on
  profile.set_wants_helper(is_on)
}

// The helper works through the answers, and warns of a wasted question. Getting no warning tells
// the player something too.
live is_helper_working =
  @has_helper and not @known.is_over() and (@known.questions_asked() > 0 or draft.ready is not none)

task note_help {
  run while @is_helper_working

  @play.was_helped = true
}

task save {
  restart on @progress

  @saves.keep(@progress)
}

// Back can wake this page as it was left, though a later page in the tab has played on in its
// round. Going on from here would refund the steps and whispers that were spent there.
fn catch_up() {
  named = @play.round.code()
  saved = @saves.find(named.text()) else return
  if saved == @progress { return }

  dealt = deal.deal(named.level, named.seed) else panic("it was dealt before")
  restored = saved.restore(dealt, profile.wants_helper)
  move_on(it => it = restored)
}

fn first_play() -> Play {
  dealt = match code.parse(address.round_name else @saves.latest_name) {
    some(named) => deal.deal(named.level, named.seed) else random_deal(named.level)
    none => random_deal(profile.first_unbeaten())
  }

  @saves.starting_point(code.of(dealt).text()).restore(dealt, profile.wants_helper)
}

fn random_deal(level: Level) -> Deal {
  loop {
    if deal.deal(level, Random.below(1_000_000)) is some(dealt) { return dealt }
  }
}
