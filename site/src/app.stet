import widgets/dialog
import widgets/tabs
import widgets/toasts
import widgets/tooltips
import ./folding
import ./session
import ./views/cutting_panel { CuttingPanel }
import ./views/request_panel { RequestPanel }
import ./views/copy_panel { CopyPanel }
import ./views/envelope_panel { EnvelopePanel }
import ./views/header { Header }
import ./views/keepsakes { ResultCard, Snowfall, SnowyWindow }
import ./workshop
import ./views/practice_panel { PracticePanel }
import ./views/status { Status }

view Page() {
  <div class="page" on.keydown.escape={folding.let_go()}>
    <title>"{session.game.puzzle.title()} · Folded Inside the Envelope"</title>
    <Header/>
    <main>
      <Status/>
      <tabs.Panel id="levels"><Boards key={session.game.puzzle.code()}/></tabs.Panel>
      <SnowyWindow/>
    </main>
    <toasts.ToastList/>
    <dialog.ConfirmDialog/>
    <tooltips.Tooltips/>
  </div>
}

view Boards() {
  if session.game.stage == :deducing {
    <div class="boards"><EnvelopePanel/><CopyPanel/><PracticePanel/></div>
  } else {
    <div class="boards pair">
      if session.game.stage == :finished and workshop.shows_verdict {
        <ResultCard/>
        <Snowfall/>
      } else {
        <RequestPanel/>
      }
      <CuttingPanel/>
    </div>
  }
}
