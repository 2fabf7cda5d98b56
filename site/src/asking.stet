// Asking the envelope for help, by a hint or by giving up. Either may interrupt the hands, at the
// practice sheet or at the snowflake.
import ./folding
import ./session
import ./workshop

pub fn take_hint() {
  folding.let_go()

  // A hint about a cut is marked on the folded sheet.
  if workshop.has_opened { workshop.fold_up() }
  session.hint()
}

// Shows the secret folds being made, one by one.
pub fn give_up() {
  folding.let_go()
  session.give_up()
  Window.focus("request")
  folds = session.game.practice.folds
  folding.animate(folds, 0.0, F64(folds.size), workshop.ms_per_fold)
}
