// What's kept in the browser between visits. A game is saved as its moves and played again when
// it's opened, so saved text can't put it in a state that the rules forbid.
import json { Json }
import ./rules/cutting { Cut }
import ./rules/game { Game, Move }
import ./rules/puzzle { Level, Puzzle }

// What shelf.stet needs of a value that it keeps.
pub trait Shelved {
  // Adds whatever a tab couldn't save to what has been saved since.
  take_in(edit self, unsaved: Self) uses nothing
}

// The games are kept under their puzzles' codes. `visited` has the latest puzzle of each level,
// with the most recent one last.
pub type Progress { games: Map<Text, List<Move>> = Map(), visited: List<Puzzle> = [] }
  // A saved game only ever grows, whichever tab saves it.
  claim every method {
    every code, moves in old @games { @games.get(code) is some(now) and now.starts_with(moves) }
  }

pub Progress is Json

pub fn Progress.new() -> Progress { Progress {} }

pub fn Progress.moves(self, puzzle: Puzzle) -> List<Move> { @games.get(puzzle.code()) else [] }

// Returns false, and does nothing, if the saved game has moves that these don't begin with.
pub fn Progress.record(edit self, puzzle: Puzzle, moves: [Move]) -> Bool {
  claim result == moves.starts_with(old @moves(puzzle))
  claim if result { @moves(puzzle) == moves } else { identical(self, old self) }

  if not moves.starts_with(@moves(puzzle)) { return false }
  @games[puzzle.code()] = moves
  true
}

// The puzzles whose games end with the snowflake being handed in.
pub fn Progress.handed_in(self) -> List<Puzzle> {
  @games.keys()
    .filter_map(code => Puzzle.from_code(code))
    .filter(puzzle => @moves(puzzle).last() == :hand_in)
}

pub fn Progress.visit(edit self, puzzle: Puzzle) {
  @visited.retain(other => other.level != puzzle.level)
  @visited.push(puzzle)
}

pub fn Progress.latest(self) -> Puzzle { @visited.last() else Puzzle { level: :note, number: 1 } }

pub fn Progress.latest_at(self, level: Level) -> Puzzle {
  @visited.first_where(puzzle => puzzle.level == level) else Puzzle { level, number: 1 }
}

pub Progress is Shelved {
  fn take_in(edit self, unsaved: Progress) {
    // Each envelope is settled by itself. It gets its unsaved game if that carries on from the
    // saved one, and is otherwise left alone.
    claim every code: Text {
      saved = (old @games).get(code)
      if unsaved.games.get(code) is some(moves) and moves.starts_with(saved else []) {
        @games.get(code) == moves
      } else {
        @games.get(code) == saved
      }
    }

    for code, moves in unsaved.games {
      if moves.starts_with(@games.get(code) else []) { @games[code] = moves }
    }

    for puzzle in unsaved.visited { @visit(puzzle) }
  }
}

// A finished snowflake. Its holes are kept, so that showing many doesn't mean replaying them all.
pub data Keepsake { puzzle: Puzzle, stars: Int, holes: List<Cut> }

pub data Collection { keepsakes: List<Keepsake> = [] }

Collection is Json

pub fn Collection.has(self, puzzle: Puzzle) -> Bool {
  @keepsakes.any(keepsake => keepsake.puzzle == puzzle)
}

pub fn Collection.add(edit self, game: Game) {
  @keepsakes.retain(keepsake => keepsake.puzzle != game.puzzle)
  @keepsakes.push(Keepsake { puzzle: game.puzzle, stars: game.stars(), holes: game.flake() })
}

pub Collection is Shelved {
  fn take_in(edit self, unsaved: Collection) {
    hung = Set.of(@keepsakes.map(keepsake => keepsake.puzzle))
    @keepsakes.append(unsaved.keepsakes.filter(keepsake => not hung.has(keepsake.puzzle)))
  }
}
