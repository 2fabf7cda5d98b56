// Where the player last was, and where on each level. Each has an entry of its own in the browser's
// storage, so saving a visit can't disturb a game, or another tab's visit to another level.
import ./rules/puzzle { Level, Puzzle }

const latest_key = "visited"

fn key_of(level: Level) -> Text { "{latest_key}.{level.name}" }

// The visits that there was no room to save, by their keys.
var unsaved = Map<Text, Puzzle>()
pub live are_saved = @unsaved.is_empty()

pub fn visit(puzzle: Puzzle) {
  @unsaved[latest_key] = puzzle
  @unsaved[key_of(puzzle.level)] = puzzle
  save()
}

pub fn save() {
  for key, puzzle in copy @unsaved {
    if Storage.set(:local, key, puzzle.code()) { _ = @unsaved.swap_remove(key) }
  }
}

pub fn latest() -> Puzzle? { recall(latest_key) }

pub fn latest_at(level: Level) -> Puzzle? { recall(key_of(level)) }

fn recall(key: Str) -> Puzzle? {
  if @unsaved.get(key) is some(puzzle) { return puzzle }
  Puzzle.from_code(try Storage.get(:local, key))
}
