// Times the opening of games in which a hint was repeated after every wrong fold.
import /site/src/rules/game { Game, Move }
import /site/src/rules/geometry { Direction }
import /site/src/rules/puzzle { Level, Number, Puzzle }

// A ratio holds on any machine. Repeats make a game up to about five times slower.
const most_times_slower = 15

// The best of several tries leaves out whatever else the machine was doing.
fn time_to_open(puzzle: Puzzle, moves: [Move]) -> Duration {
  var best = 1m
  for _ in 0..7 {
    start = Clock.monotonic()
    game = Game(puzzle).after(moves)
    best = min(best, Clock.monotonic() - start)
    if game.hints_taken() != 1 or game.stars() != 2 { panic("a repeat wasn't free") }
  }

  best
}

// The hint is taken after `known` of the envelope's own folds.
fn opens_quickly(number: Number, known: Int) -> Bool {
  puzzle = Puzzle { level: :riddle, number }
  own = Game(puzzle).after([:give_up]).practice.folds
  var repeating = own[..known].map(fold => Move.fold(fold)) + [Move.hint]
  var once = copy repeating
  hinted = Game(puzzle).after(once)
  if hinted.stage != :deducing { return true }
  for fold in Direction.all.flat_map(toward => hinted.practice.possible_folds(toward)) {
    asked = (copy hinted).after([:fold(fold), :hint])
    if asked.stage != :deducing or asked.fold_hints != hinted.fold_hints { continue }
    repeating.extend([:fold(fold), :hint, :unfold])
    once.extend([:fold(fold), :unfold])
  }

  (slow, quick) = (time_to_open(puzzle, repeating), time_to_open(puzzle, once))
  if slow <= quick * most_times_slower { return true }
  Console.print(
    "{puzzle.title()}, {known} folds in, opens in {slow} with repeats and {quick} without."
  )
  false
}

// A wrong fold took longest to rule out on no. 343, and a right one takes longest to find on
// no. 626. No. 3931 has the slowest repeats of all.
fn main() -> u8 {
  var exit_code: u8 = 0
  for number in List.filled_by(20, i => 500 * i + 1) + [343, 626, 3931] {
    for known in 0..Level.riddle.folds {
      if not opens_quickly(Number(number), known) { exit_code = 1 }
    }
  }

  exit_code
}
