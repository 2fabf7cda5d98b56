import ./folding
import ./views/copy_panel { CopyPanel }
import ./views/envelope_panel { EnvelopePanel }
import ./views/practice_panel { PracticePanel }
import ./views/status { Status }

view Page() {
  <div class="page" on.keydown.escape={folding.let_go()}>
    <header><h1>"Folded Inside the Envelope"</h1></header>
    <main>
      <Status/>
      <div class="boards"><EnvelopePanel/><CopyPanel/><PracticePanel/></div>
    </main>
  </div>
}
