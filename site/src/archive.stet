// The saved games, and the saving of all else that goes with a move or a visit. Whatever there was
// no room for stays in this tab, and is tried again at the next of those.
import storage
import ./collection
import ./places
import ./rules/game { Move }
import ./rules/puzzle { Level, Puzzle }
import ./saving { Progress }
import ./session
import ./shelf { shelf }

const key = "progress"

live slot = storage.slot(key, Progress.empty(), shows_notice: false)

// The game on show has to follow at once, even partway through a save, so this calls back. That
// makes a cycle of imports, which app.stet has to enter at session.stet, so that this starts first.
live progress = shelf(key, @slot, on.catch_up: session.follow_other_tab())

pub live is_all_saved = @progress.is_saved and collection.is_saved and places.are_saved

// This counts the moves and the snowflakes that there was no room for.
pub live failures = @progress.failures + collection.failures

pub fn moves(puzzle: Puzzle) -> List<Move> { @progress.value.moves(puzzle) }

// Whether another tab has saved other moves in place of this one's unsaved ones.
pub fn is_overtaken(puzzle: Puzzle) -> Bool {
  not moves(puzzle).starts_with(@progress.unsaved.moves(puzzle))
}

pub fn handed_in() -> List<Puzzle> { @progress.value.handed_in() }

// Returns false, and leaves the game alone, if it has moves that these don't begin with.
pub fn record(puzzle: Puzzle, played: [Move]) -> Bool {
  is_recorded = @progress.change(it => it.record(puzzle, played))
  save_the_rest()
  is_recorded
}

pub fn visit(puzzle: Puzzle) {
  @progress.catch_up()
  @progress.save_late()
  places.note_visit(puzzle)
  save_the_rest()
}

// The games are left out, since a move saves them in their own entry, and a visit in a late one.
fn save_the_rest() {
  collection.save_late()
  places.save()
}

pub fn latest() -> Puzzle { places.latest(@progress.value.old_visits()) }

pub fn latest_at(level: Level) -> Puzzle { places.latest_at(level, @progress.value.old_visits()) }
