// The page: a map of the yard, between the radio and the notebook.
import widgets/dialog
import widgets/tooltips
import ./game
import ./map { YardMap }
import ./notebook { Notebook }
import ./radio { Radio }
import ./result { Result }
import ./transcript { Transcript }

view Page() {
  <div class="page">
    <header class="masthead">
      <hgroup>
        <h1>"I Don’t Know " <em>"Either"</em></h1>
        <p>"Five children are hiding. Find them from what they don’t know."</p>
      </hgroup>
    </header>
    <main class="table">
      <YardMap/>
      <div class="radio-column"><Radio/><Transcript/></div>
      <div class="paper-column">
        if game.current.called is some(called) { <Result called={called}/> } else { <Notebook/> }
      </div>
    </main>
    <dialog.ConfirmDialog/>
    <tooltips.Tooltips/>
  </div>
}
