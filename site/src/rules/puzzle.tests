expect Level.all.map(level => (level.folds, level.par)) == [(2, 3), (3, 4), (4, 5), (5, 6)]

test "a puzzle's code reads back" (puzzle: Puzzle) {
  expect Puzzle.from_code(puzzle.code()) == puzzle
}

test "a code that names no puzzle is refused" {
  code = each("", "letter", "letter-", "letter-0", "letter--3", "letter-10000", "memo-1")
  expect Puzzle.from_code(code) is none
}

expect Puzzle { level: :note, number: 9999 }.next() == Puzzle { level: :note, number: 1 }

test "every fold of a puzzle moves paper" {
  level = each(Level.note, Level.letter, Level.parcel, Level.riddle)
  folds = Puzzle { level, number: each(1, 2, 3, 77, 9999) }.secret().sheet.folds
  expect folds.size == level.folds
  for i in 0..folds.size {
    expect Packet.of(folds[..i + 1]).footprint().size < Packet.of(folds[..i]).footprint().size
  }
}

// Links and saved games hold only a puzzle's number, so the generator mustn't drift.
fn folds_of(level: Level, number: Number) -> Text {
  Puzzle { level, number }.secret().sheet.folds
    .map(fold => "{fold.toward.name} {fold.line}")
    .join(", ")
}

test folds_of {
  :note, 1      => "up -6, right 5"
  :note, 9999   => "up_right -1, up_left -13"
  :letter, 2    => "up_left -21, right 5, up -6"
  :letter, 9999 => "down_left -8, up_right -2, up_left -12"
  :parcel, 1    => "right 5, up_right 0, down_right 10, down 1"
  :parcel, 2    => "down_right 4, right 6, up -7, down_left -8"
  :riddle, 1    => "down_left -1, down_right 3, down 6, up_left -13, up -10"
  :riddle, 9999 => "down 1, down 5, down_right 12, left -7, up_right -8"
}
