expect Level.all.map(level => (level.folds, level.par)) == [(2, 3), (3, 4), (4, 5), (5, 6)]

test "a puzzle's code reads back" (puzzle: Puzzle) {
  expect Puzzle.from_code(puzzle.code()) == puzzle
}

test "a code that names no puzzle is refused" {
  code = each("", "letter", "letter-", "letter-0", "letter--3", "letter-10000", "memo-1")
  expect Puzzle.from_code(code) is none
}

expect Puzzle { level: :note, number: 9999 }.next() == Puzzle { level: :note, number: 1 }

test "every fold of a puzzle moves paper" {
  level = each(Level.note, Level.letter, Level.parcel, Level.riddle)
  folds = Puzzle { level, number: each(1, 2, 3, 77, 9999) }.secret().folds
  expect folds.size == level.folds
  for i in 0..folds.size {
    expect Packet.of(folds[..i + 1]).footprint().size < Packet.of(folds[..i]).footprint().size
  }
}

// Links and saved games hold only a puzzle's number, so the generator mustn't drift.
test "a puzzle is always folded the same way" {
  folds = Puzzle { level: :letter, number: 2 }.secret().folds
  expect folds.map(fold => "{fold.toward.name} {fold.line}") == ["up_left -21", "right 5", "up -6"]
}
