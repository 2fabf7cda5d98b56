// What's kept in the browser between visits. A game is saved as its moves and played again when
// it's opened, so saved text can't put it in a state that the rules forbid.
import json { Json }
import ./rules/cutting { Cut }
import ./rules/game { Game, Move }
import ./rules/puzzle { Puzzle }

// What shelf.stet needs of a value that it keeps.
pub trait Shelved {
  empty() -> Self uses nothing

  // Adds what the other has and this lacks. Where they clash, this one stands.
  take_in(edit self, other: Self) uses nothing

  // Just the games or the snowflakes that this has and the other doesn't.
  beyond(self, other: Self) -> Self uses nothing

  // The text of a save that has just the item at the end of one of `salvage`'s pieces.
  as_whole_save(piece: Str) -> Text? uses nothing
}

// Returns all that can be read of a damaged save, and the rest of its text. That may not be JSON at
// all. But each game and each snowflake ends with its only list, so cutting at every "]" gives each
// a piece of its own, whatever has become of its neighbors.
pub fn salvage<T: Shelved + Json + Owned>(text: Str) -> (T, Text) {
  var readable = T.empty(), unread = List<Str>()
  for piece in text.split(']') {
    if T.as_whole_save(piece) is some(whole) and json.try_decode<T>(whole) is some(item) {
      readable.take_in(item)
    } else {
      unread.push(piece)
    }
  }

  (readable, unread.join("]"))
}

// The games are kept under their puzzles' codes. Only earlier versions add to `visited`, which has
// the latest puzzle of each level, with the most recent one last. places.stet has newer visits.
pub type Progress { games: Map<Text, List<Move>> = Map(), visited: List<Puzzle> = [] }
  // A saved game only ever grows, whichever tab saves it.
  claim every method {
    every code, moves in old @games { @games.get(code) is some(now) and now.starts_with(moves) }
  }

pub Progress is Json

pub fn Progress.moves(self, puzzle: Puzzle) -> List<Move> { @games.get(puzzle.code()) else [] }

// Returns false, and does nothing, if the saved game has moves that these don't begin with.
pub fn Progress.record(edit self, puzzle: Puzzle, moves: [Move]) -> Bool {
  claim result == moves.starts_with(old @moves(puzzle))
  claim if result { @moves(puzzle) == moves } else { identical(self, old self) }

  if not moves.starts_with(@moves(puzzle)) { return false }
  @games[puzzle.code()] = moves
  true
}

// The puzzles whose games end with the snowflake being handed in.
pub fn Progress.handed_in(self) -> List<Puzzle> {
  @games.keys()
    .filter_map(code => Puzzle.from_code(code))
    .filter(puzzle => @moves(puzzle).last() == :hand_in)
}

pub fn Progress.old_visits(self) -> [Puzzle] { @visited }

fn Progress.visit(edit self, puzzle: Puzzle) {
  @visited.retain(other => other.level != puzzle.level)
  @visited.push(puzzle)
}

pub Progress is Shelved {
  fn empty() -> Progress { Progress {} }

  fn take_in(edit self, other: Progress) {
    // Each envelope is settled by itself. It gets the other game if that carries on from its
    // own, and is otherwise left alone.
    claim every code: Text {
      saved = (old @games).get(code)
      if other.games.get(code) is some(moves) and moves.starts_with(saved else []) {
        @games.get(code) == moves
      } else {
        @games.get(code) == saved
      }
    }

    for code, moves in other.games {
      if moves.starts_with(@games.get(code) else []) { @games[code] = moves }
    }

    for puzzle in other.visited { @visit(puzzle) }
  }

  fn beyond(self, other: Progress) -> Progress {
    claim every code: Text {
      result.games.get(code)
        == if @games.get(code) == other.games.get(code) { none } else { @games.get(code) }
    }

    Progress { games: @games.filter((code, moves) => other.games.get(code) != moves) }
  }

  // The piece is such as `,"note-1":["check"`.
  fn as_whole_save(piece: Str) -> Text? {
    (head, some(items)) = piece.cut_last('[') else return none
    [.., name, _] = head.split('"').list() else return none
    member = "\{\"{name}\":[{items}]\}"
    if name == "visited" { return member }
    Puzzle.from_code(name).map(_ => "\{\"games\":{member}\}")
  }
}

// A finished snowflake. Its holes are kept, so that showing many doesn't mean replaying them all.
pub data Keepsake { puzzle: Puzzle, stars: Int, holes: List<Cut> }

pub data Collection { keepsakes: List<Keepsake> = [] }

Collection is Json

pub fn Collection.has(self, puzzle: Puzzle) -> Bool {
  @keepsakes.any(keepsake => keepsake.puzzle == puzzle)
}

pub fn Collection.add(edit self, game: Game) {
  @keepsakes.retain(keepsake => keepsake.puzzle != game.puzzle)
  @keepsakes.push(Keepsake { puzzle: game.puzzle, stars: game.stars(), holes: game.flake() })
}

pub Collection is Shelved {
  fn empty() -> Collection { Collection {} }

  fn take_in(edit self, other: Collection) {
    hung = Set.of(@keepsakes.map(keepsake => keepsake.puzzle))
    @keepsakes.append(other.keepsakes.filter(keepsake => not hung.has(keepsake.puzzle)))
  }

  fn beyond(self, other: Collection) -> Collection {
    Collection { keepsakes: @keepsakes.filter(keepsake => not other.keepsakes.has(keepsake)) }
  }

  // The piece is such as `},{"puzzle":{…},"stars":3,"holes":[{…}`.
  fn as_whole_save(piece: Str) -> Text? {
    [_, .., rest] = piece.split_text(`"puzzle"`).list() else return none
    `{"keepsakes":[{"puzzle"` + rest + `]}]}`
  }
}
