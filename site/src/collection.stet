// The finished snowflakes that hang in the window, as the browser keeps them.
import storage
import ./rules/game { Game }
import ./rules/puzzle { Puzzle }
import ./saving { Collection }
import ./shelf { shelf }

const key = "collection"

live slot = storage.slot(key, Collection.empty(), shows_notice: false)
live window = shelf(key, @slot)

pub live keepsakes = @window.value.keepsakes
pub live is_saved = @window.is_saved
pub live failures = @window.failures

pub fn has(puzzle: Puzzle) -> Bool { @window.value.has(puzzle) }

pub fn hang(take finished: Game) {
  _ = @window.change(it => {
    it.add(finished)
    true
  })
}

pub fn save_late() { @window.save_late() }
