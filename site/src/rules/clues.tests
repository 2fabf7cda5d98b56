import ./game { Game, Move }
import ./geometry { Direction }
import ./helpers { Choice, chosen, pick, six_folds_for_7736, spot }
import ./puzzle { Puzzle }

fn fold(toward: Direction, line: Int) -> Move { :fold(Fold { toward, line }) }

// Note 1's own folds, and one that's off track.
const upward = fold(:up, -6)
const rightward = fold(:right, 5)
const astray = fold(:left, -11)

fn note(moves: [Move]) -> Game { Game(Puzzle { level: :note, number: 1 }).after(moves) }

fn would_cost(game: Game) -> Bool { game.after([:hint]).stars() < game.stars() }

test "before the first hint, right folds get no more of a promise than wrong ones" {
  expect not note([upward, each(rightward, astray)]).is_hint_free()
}

test "with a hint's kept folds a press repeats it, but with fewer or more it may not" {
  game = note([upward, :hint])
  expect game.is_hint_free() and not game.after([:unfold]).is_hint_free()
  expect not note([:hint, each(upward, astray)]).is_hint_free()
}

test "any last fold after a hint's kept ones is accepted or dropped" {
  game = note([upward, :hint, each(rightward, astray)])
  expect game.stars() == 2 and game.is_hint_free() and not would_cost(game)
}

test "a fold after a hint's last may need a new hint, to take it back" {
  game = note([upward, :hint, rightward, astray])
  expect not game.is_hint_free() and would_cost(game)
}

test "folds with the same holes as a hint's finished ones are sure to be accepted" {
  hinted = note(each([upward, :hint], [upward, rightward, astray, :hint]))
  expect hinted.after([:flatten, rightward, upward]).is_hint_free()
  expect not hinted.after([:flatten, rightward, astray]).is_hint_free()
}

test "a punch can show that a fold is off track" {
  // Punch L1 has dots at L1 and L12, and the fold astray lays them on column K.
  expect note([:punch(spot("L1")), :hint, astray]).is_hint_free()
  expect not note([:punch(spot("G6")), :hint, astray]).is_hint_free()

  // This crease runs through both A1 and L12.
  expect note([:punch(spot("L1")), :hint, fold(:down_left, 0)]).is_hint_free()

  // A miss only rules out folds that have none to spare.
  three = [upward, :hint, astray, fold(:down, 1)]
  expect note([Move.punch(spot("A1"))] + three).is_hint_free() and not note(three).is_hint_free()
  expect not note([:punch(spot("A1")), :hint, astray]).is_hint_free()
}

test "folds that a hint has dropped are known to be off track" {
  game = note([astray, :hint])
  expect game.is_hint_free() and game.after([:flatten, astray]).is_hint_free()
  expect game.after([upward]).is_hint_free() and game.after([upward, rightward]).is_hint_free()
  expect not game.after([:flatten, rightward]).is_hint_free()
}

test "a hint that's shown again can drop other folds" {
  game = note([:hint, astray])
  expect not game.is_hint_free() and game.after([:hint]).is_hint_free()
}

test "a repeated hint only changes the game if it drops new folds, and there's a star to lose" {
  game = note(each([astray, :hint, upward], [:hint, upward, :hint, :flatten, astray]))
  expect game.after([:hint]) == game
}

test "folds that begin off track can still need a new hint, once they're past the level's number" {
  six = six_folds_for_7736.map(each => Move.fold(each))
  game = Game(Puzzle { level: :riddle, number: 7736 }).after(six[..5] + [Move.hint, six[5]])
  expect game.fold_hints[0].kept.size < 5 and game.is_hint_free() and not would_cost(game)
  spoiler = game.practice.possible_folds(:up).last() else panic("it can't be folded up")
  spoiled = game.after([:fold(spoiler)])
  expect not spoiled.is_hint_free() and would_cost(spoiled)
}

type Step = own_fold(u8) | other_fold(Choice) | punch(u8) | unfold | flatten | hint | follow
type Steps = List<Step> where it.size <= 10

fn move_for(game: Game, own: [Fold], step: Step) -> Move {
  match step {
    :own_fold(index) => :fold(pick(own, index) else panic("the envelope has no folds"))
    :other_fold(choice) => chosen(choice, game.practice).map(each => Move.fold(each)) else :unfold
    :punch(index) => :punch(all_spots()[Int(index) % all_spots().size])
    :unfold => :unfold
    :flatten => :flatten
    :hint => :hint
    :follow => :follow(0)
  }
}

// The promise is only in doubt between the first hint and the last star, so each game begins there.
test "a promised hint never costs a star" (puzzle: Puzzle, known: u8, steps: Steps) {
  set_time_limit(120s)
  own = Game(puzzle).after([:give_up]).practice.folds
  start = own[..Int(known) % own.size].map(each => Move.fold(each))
  var game = Game(puzzle).after(start + [Move.hint])
  for step in steps {
    game.play(move_for(game, own, step))
    if game.stars() > 1 and game.is_hint_free() { expect not would_cost(game) }
    if step == :hint and game.stage == :deducing { expect game.is_hint_free() }
  }
}
