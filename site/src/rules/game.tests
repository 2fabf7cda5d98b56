import ./helpers { spot }

// This one is folded in half upward, and then in half to the left.
fn quartered() -> Game { Game(Puzzle { level: :note, number: 6 }) }

const upward = Move.fold(Fold { toward: :up, line: -6 })
const leftward = Move.fold(Fold { toward: :left, line: -6 })

test "the right folds are accepted in either order, with no punches at all" {
  expect quartered().after([upward, leftward, :check]).stage == :cutting
  expect quartered().after([leftward, upward, :check]).stage == :cutting
  expect quartered().after([leftward, :check]).stage == :deducing
}

test "unfolding takes back the last fold, and flattening takes back them all" {
  expect quartered().after([upward, leftward, :unfold]).practice.folds.map(f => f.toward) == [:up]
  expect quartered().after([upward, leftward, :flatten]).practice.folds.is_empty()
  var game = quartered()
  expect game.play(:unfold) == :not_allowed
}

test "a solved envelope takes no more punches or folds" {
  var game = quartered().after([upward, leftward, :check])
  expect game.play(each(Move.punch(spot("A1")), Move.unfold, Move.give_up)) == :not_allowed
}

test "stars fall as the punches pass par" {
  var game = quartered(), stars = List<Int>()
  for row in 1..=8 {
    game.play(:punch(spot("A{row}")))
    stars.push(game.stars())
  }

  expect stars == [3, 3, 3, 2, 2, 2, 1, 1]
}

test "giving up folds the practice sheet, and earns nothing" {
  game = quartered().after([:give_up])
  expect game.stage == :cutting and game.stars() == 0
  expect game.practice.folds.map(fold => fold.toward.name) == ["up", "left"]
}

test "the requested snowflake finishes the game, whatever the order of its cuts" {
  var game = quartered().after([leftward, upward, :check])
  cuts = game.solution.reversed().map(cut => Move.cut(cut))
  game = game.after(cuts[1..])
  expect game.play(:hand_in) == :not_allowed
  expect game.after([cuts[0], :hand_in]).stage == :finished
}

test "a cut is replaced by another shape, and mended by the same one" {
  round = Cut { spot: spot("A1"), die: :round }
  star = Cut { spot: spot("A1"), die: :star }
  game = quartered().after([:give_up, :cut(round), :cut(star)])
  expect game.cuts == [star] and game.flake().size == 4
  expect game.after([:cut(star)]).cuts.is_empty()
}

test "nothing is cut before the folds are known, or where there's no paper" {
  expect quartered().after([:cut(Cut { spot: spot("A1"), die: :round })]).cuts.is_empty()
  expect quartered().after([:give_up, :cut(Cut { spot: spot("L12"), die: :round })]).cuts.is_empty()
  expect quartered().request().is_empty()
}

test "a hint leaves the folds alone, and Follow makes them whatever the sheet holds" {
  game = quartered().after([leftward, :fold(Fold { toward: :down, line: 1 }), :hint])
  expect game.practice.folds.size == 2 and game.envelope.cost() == 0 and game.stars() == 2
  followed = game.after([each(Move.flatten, Move.unfold, upward), :follow(0)])
  expect followed.practice.folds.map(fold => Move.fold(fold)) == [leftward, upward]
  expect followed.stars() == 2
}

test "a hint that hasn't been given can't be followed" {
  var game = quartered().after([:hint])
  expect game.play(:follow(each(-1, 1))) == :not_allowed
}

test "a hint with the same kept folds isn't new" {
  var game = quartered()
  first = game.play(:hint)
  game.play(:fold(Fold { toward: :down, line: 1 }))
  expect game.play(:hint) == first and game.hints_taken() == 1 and game.stars() == 2
}

test "folds that would be accepted are just checked" {
  var game = quartered().after([upward, leftward])
  expect game.play(:hint) == :checked(:accepted)
  expect game == quartered().after([upward, leftward, :check])
}

test "each new hint takes a star, but never the last" {
  (punches, expected) = each((3, [3, 2, 1, 1]), (4, [2, 1, 1, 1]), (7, [1, 1, 1, 1]))
  var game = quartered().after(List.filled_by(punches, row => Move.punch(spot("A{row + 1}"))))
  var stars = List<Int>()
  for moves in [List<Move>(), [:hint], [leftward, :hint], [:flatten, upward, :hint]] {
    game = game.after(moves)
    stars.push(game.stars())
  }

  expect stars == expected and game.hints_taken() == 3 and game.envelope.cost() == punches
  expect game.after([:give_up]).stars() == 0
}

test "any hint is free on the last star, or after giving up" {
  six = quartered().after(List.filled_by(6, row => Move.punch(spot("A{row + 1}"))))
  expect not six.is_hint_free()
  expect six.after([each(Move.punch(spot("A7")), Move.give_up)]).is_hint_free()
}

test "a hint about cuts is free if it's a repeat, or if they're right" {
  game = quartered().after([upward, leftward, :check])
  cuts = game.solution.sorted_by(cut => (cut.spot.y, cut.spot.x)).map(cut => Move.cut(cut))
  expect not game.is_hint_free() and game.after([:hint]).is_hint_free()
  expect not game.after([:hint, cuts[0]]).is_hint_free()
  expect game.after([:hint, cuts[1]]).is_hint_free()
  expect game.after(cuts).is_hint_free() and not game.after(cuts[1..]).is_hint_free()
}
