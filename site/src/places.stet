// Where the player last was, and where on each level. Each has an entry of its own in the browser's
// storage, so saving a visit can't disturb a game, or another tab's visit to another level.
//
// A place is the last visit that's kept here. Failing that, it's the last of the `old_visits` that
// an earlier version saved with the games, and failing that, it's no. 1.
import ./rules/puzzle { Level, Puzzle }

const latest_key = "visited"

fn key_of(level: Level) -> Text { "{latest_key}.{level.name}" }

// The visits that have yet to be saved, by their keys.
var unsaved = Map<Text, Puzzle>()
pub live are_saved = @unsaved.is_empty()

// The visit counts at once, and is written by the next `save` that has room for it.
pub fn note_visit(puzzle: Puzzle) {
  @unsaved[latest_key] = puzzle
  @unsaved[key_of(puzzle.level)] = puzzle
}

pub fn save() {
  for key, puzzle in copy @unsaved {
    if Storage.set(:local, key, puzzle.code()) { _ = @unsaved.swap_remove(key) }
  }
}

pub fn latest(old_visits: [Puzzle]) -> Puzzle {
  recall(latest_key) else old_visits.last() else first_of(:note)
}

pub fn latest_at(level: Level, old_visits: [Puzzle]) -> Puzzle {
  recall(key_of(level))
    else old_visits.first_where(puzzle => puzzle.level == level)
    else first_of(level)
}

fn first_of(level: Level) -> Puzzle { Puzzle { level, number: 1 } }

fn recall(key: Str) -> Puzzle? {
  if @unsaved.get(key) is some(puzzle) { return puzzle }
  Puzzle.from_code(try Storage.get(:local, key))
}
