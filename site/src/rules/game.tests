import ./helpers { spot }

// This one is folded in half upward, and then in half to the left.
fn quartered() -> Game { Game(Puzzle { level: :note, number: 6 }) }

const upward = Move.fold(Fold { toward: :up, line: -6 })
const leftward = Move.fold(Fold { toward: :left, line: -6 })

test "the right folds are accepted in either order, with no punches at all" {
  expect quartered().after([upward, leftward, :check]).stage == :cutting
  expect quartered().after([leftward, upward, :check]).stage == :cutting
  expect quartered().after([leftward, :check]).stage == :deducing
}

test "unfolding takes back the last fold, and flattening takes back them all" {
  expect quartered().after([upward, leftward, :unfold]).practice.folds.map(f => f.toward) == [:up]
  expect quartered().after([upward, leftward, :flatten]).practice.folds.is_empty()
  var game = quartered()
  expect game.play(:unfold) == :not_allowed
}

test "a solved envelope takes no more punches or folds" {
  var game = quartered().after([upward, leftward, :check])
  expect game.play(each(Move.punch(spot("A1")), Move.unfold, Move.give_up)) == :not_allowed
}

test "stars fall as the punches pass par" {
  var game = quartered(), stars = List<Int>()
  for row in 1..=8 {
    game.play(:punch(spot("A{row}")))
    stars.push(game.stars())
  }

  expect stars == [3, 3, 3, 2, 2, 2, 1, 1]
}

test "giving up folds the practice sheet, and earns nothing" {
  game = quartered().after([:give_up])
  expect game.stage == :cutting and game.stars() == 0
  expect game.practice.folds.map(fold => fold.toward.name) == ["up", "left"]
}
