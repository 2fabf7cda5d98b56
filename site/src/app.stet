// The page: its frame, its shortcuts, and which boards are on the table.
import widgets/dialog
import widgets/shortcuts
import widgets/tabs
import widgets/toasts
import widgets/tooltips
import ./collection
import ./folding
import ./places
import ./rehanging  // Only for its task.
import ./session
import ./shelf
import ./views/copy_panel { CopyPanel }
import ./views/cutting_panel { CuttingPanel }
import ./views/envelope_panel { EnvelopePanel }
import ./views/header { Header }
import ./views/help { Help }
import ./views/keepsakes { ResultCard, Snowfall, SnowyWindow }
import ./views/practice_panel { PracticePanel }
import ./views/request_panel { RequestPanel }
import ./views/status { Status }
import ./views/warning { Warning }
import ./workshop

// No code uses these files of proofs. `stet prove` finds them anyway, but without these lines
// `stet prove site/src/app.stet` would pass them by.
import ./rules/guidance
import ./rules/layer_proofs
import ./rules/pricing
import ./rules/secrecy

// The envelope is only opened for a player who has just said yes to that.
claim before session.play(move) { move != :give_up or dialog.confirm returned true }

// A busy tab doesn't see the others' saves, so only a move or a snowflake may write over them.
// The other two exceptions write neither the games' entry nor the window's.
claim never uses Storage.set except [
  session.play,
  collection.hang,
  places.save,
  shelf.add_late_entry,
]

type Shortcut = unfold | call_off | help

// As a constant, this would hold up the proof above, which can't see that the keys are well formed.
live commands = [
  shortcuts.Command { id: Shortcut.unfold, label: "Unfold", keys: "mod+z" },
  shortcuts.Command { id: Shortcut.call_off, label: "Call off a fold", keys: "escape" },
  shortcuts.Command { id: Shortcut.help, label: "How to play", keys: "?" },
]

view Page() {
  var listener = shortcuts.Listener()
  var shows_help = false

  fn run(shortcut: Shortcut) {
    match shortcut {
      :unfold => if session.game.stage == :deducing { folding.unfold() }
      :call_off => folding.let_go()
      :help => @shows_help = true
    }
  }

  <div class="page" on.keydown={if @listener.press(event, @commands) is some(id) { run(id) }}>
    <title>"{session.game.puzzle.title()} · Folded Inside the Envelope"</title>
    <Header on.help={@shows_help = true}/>
    <main>
      <Status/>
      <tabs.Panel id="levels"><Boards key={session.game.puzzle.code()}/></tabs.Panel>
      <SnowyWindow/>
    </main>
    if @shows_help {
      <Help on.close={@shows_help = false}><shortcuts.Sheet commands={@commands}/></Help>
    }
    <Warning/>
    <toasts.ToastList/>
    <dialog.ConfirmDialog/>
    <tooltips.Tooltips/>
  </div>
}

view Boards() {
  if session.game.stage == :deducing {
    <div class="boards"><EnvelopePanel/><CopyPanel/><PracticePanel/></div>
  } else {
    <div class="boards pair">
      if session.game.stage == :finished and workshop.shows_verdict {
        <ResultCard/>
        <Snowfall/>
      } else {
        <RequestPanel/>
      }
      <CuttingPanel/>
    </div>
  }
}
