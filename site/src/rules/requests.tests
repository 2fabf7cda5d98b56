// The request is designed on the player's folds, which needn't be the envelope's own.
import ./cutting { Cut, Die }
import ./game { Game, Move }
import ./geometry { Fold, Point }
import ./helpers { as_folds, six_folds_for_7736, spot }
import ./puzzle { Level, Puzzle }

// The way that a petal points, or nowhere for a shape that looks the same from every side.
table axis(die: Die) -> (Int, Int) {
  :upright => (0, 1)
  :level   => (1, 0)
  :rising  => (1, -1)
  :falling => (1, 1)
  else     => (0, 0)
}

// The eight ways to turn or flip a square. The designer works with two mirrors, so this shares none
// of its code.
fn images(arrow: (Int, Int)) -> [(Int, Int); 8] {
  (x, y) = arrow
  [(x, y), (-y, x), (-x, -y), (y, -x), (-x, y), (y, x), (x, -y), (-y, -x)]
}

fn is_symmetrical(holes: [Cut]) -> Bool {
  hub_x = holes.sum(hole => hole.spot.x) / holes.size
  hub_y = holes.sum(hole => hole.spot.y) / holes.size
  for hole in holes {
    for i, (x, y) in images((hole.spot.x - hub_x, hole.spot.y - hub_y)) {
      at = Point { x: hub_x + x, y: hub_y + y }
      twin = holes.first_where(other => other.spot == at) else return false
      (across, down) = images(axis(hole.die))[i]
      if axis(twin.die) != (across, down) and axis(twin.die) != (-across, -down) { return false }
      if (across, down) == (0, 0) and twin.die != hole.die { return false }
    }
  }

  true
}

fn expect_a_snowflake(game: Game) {
  holes = game.request()
  expect game.stage == :cutting and game.cuts_needed() <= 11
  expect 40 <= holes.size <= 56
  expect Set.of(holes.map(hole => hole.spot)).size == holes.size
  expect is_symmetrical(holes)
}

fn checked(level: Level, number: Int, folds: [Fold]) -> Game {
  Game(Puzzle { level, number }).after(folds.map(fold => Move.fold(fold)) + [:check])
}

test "folds in another order, with other creases, get a full and symmetrical request" {
  folds = as_folds([(:down_right, 12), (:down, 3), (:up_right, -2)])
  expect_a_snowflake(checked(:letter, 126, folds))
}

test "fewer folds than the envelope has get a full and symmetrical request" {
  of_parcel = as_folds([(:up, -7), (:right, 6), (:down_left, -8)])
  of_riddle = as_folds([(:up_left, -13), (:up_right, -1), (:down, 4)])
  expect_a_snowflake(checked(:parcel, 2, of_parcel))
  expect_a_snowflake(checked(:riddle, 211, of_riddle))
}

// These free some spots that the envelope has creases at. Those use up the designer's cuts, and its
// snowflake has only 32 holes, so the plain one is requested.
test "more folds than the envelope has get a full and symmetrical request" {
  game = checked(:riddle, 7736, six_folds_for_7736)
  expect_a_snowflake(game)

  // Saved games depend on this plain snowflake too.
  cuts = "C6 D6 E6 D8 G8 C9 E9 G9 D10 G10".split(' ')
    .list()
    .map(name => Move.cut(Cut { spot: spot(name), die: :round }))
  expect game.after(cuts + [:hand_in]).stage == :finished
}

test "any puzzle's request is full and symmetrical, even with two folds swapped" (puzzle: Puzzle) {
  set_time_limit(120s)
  opened = Game(puzzle).after([:give_up])
  expect_a_snowflake(opened)
  for i in 1..opened.practice.folds.size {
    var moves = opened.practice.folds.map(fold => Move.fold(fold))
    moves.swap(i - 1, i)
    game = Game(puzzle).after(moves + [:check])
    if game.stage == :cutting { expect_a_snowflake(game) }
  }
}
