import widgets/dialog
import widgets/tooltips
import ./folding
import ./session
import ./views/cutting_panel { CuttingPanel }
import ./views/request_panel { RequestPanel }
import ./views/copy_panel { CopyPanel }
import ./views/envelope_panel { EnvelopePanel }
import ./views/practice_panel { PracticePanel }
import ./views/status { Status }

view Page() {
  <div class="page" on.keydown.escape={folding.let_go()}>
    <header><h1>"Folded Inside the Envelope"</h1></header>
    <main>
      <Status/>
      if session.game.stage == :deducing {
        <div class="boards"><EnvelopePanel/><CopyPanel/><PracticePanel/></div>
      } else {
        <div class="boards pair"><RequestPanel/><CuttingPanel/></div>
      }
    </main>
    <dialog.ConfirmDialog/>
    <tooltips.Tooltips/>
  </div>
}
