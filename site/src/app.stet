// The page: a map of the yard, between the radio and the notebook.
import icons { Icon }
import widgets/dialog
import widgets/toasts
import widgets/tooltips
import ./game
import ./grid
import ./help { HelpButton }
import ./levels { LevelPicker }
import ./link { LinkButton, LinkNotice }
import ./look_back { LookBack }
import ./map { YardMap }
import ./notebook { Notebook }
import ./radio { Radio }
import ./result { Result }
import ./sound { SoundButton }
import ./transcript { Transcript }

view Page() {
  <div class="page" id="top" on.pointerup={grid.hide_tapped_tip()}>
    <header class="masthead">
      <hgroup>
        <h1>"I Don’t Know " <em>"Either"</em></h1>
        <p>"Five children are hiding. Find them from what they don’t know."</p>
      </hgroup>
      <LevelPicker/>
      <div class="actions">
        <button class="ghost" aria-label="New round" on.click={levels.new_round(game.level)}>
          <Icon name={icons.shuffle}/><span>"New round"</span>
        </button>
        <LinkButton/>
        <SoundButton/>
        <HelpButton/>
      </div>
    </header>
    <LinkNotice/>
    <main class="table" id="table" tabindex="-1">
      <YardMap/>
      <div class="radio-column">
        if not game.known.is_over() { <Radio/> }
        <Transcript/>
      </div>
      <div class="paper-column">
        if game.known.called is some(called) and game.revealed is some(dealt) {
          <Result called={called} dealt={dealt}/>
          <LookBack truth={dealt.truth}/>
        } else {
          <Notebook/>
        }
      </div>
    </main>
    <dialog.ConfirmDialog/>
    <toasts.ToastList/>
    <tooltips.Tooltips/>
  </div>
}
