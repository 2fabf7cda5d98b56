// A game and its snowflake are saved apart, and there may have been room for only the game. So as
// the page opens, it hangs any finished game's snowflake that the window lacks.
import ./archive
import ./collection
import ./session

task hang_missing_snowflakes {
  // Hanging one may write over another that a second tab has just hung, so this then looks again.
  while await hang_any_missing() { await sleep(1s) }
}

fn hang_any_missing() -> Bool {
  var has_hung = false
  for puzzle in archive.handed_in() {
    if collection.has(puzzle) { continue }
    saved = session.restored(puzzle)
    if saved.stage == :finished {
      collection.hang(saved)
      has_hung = true
    }

    // Each replay takes a moment, and there may be many.
    await sleep(1ms)
  }

  has_hung
}
