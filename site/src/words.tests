import ./rules/puzzle { Level, Puzzle }

table with_too_few_folds(level: Level) -> Str {
  :note   => "That explains every punch so far, but the sheet inside has 2 folds."
  :letter => "That explains every punch so far, but the sheet inside has 3 folds."
  :parcel => "That explains every punch so far. The sheet has 4 folds, but a few take fewer."
  :riddle => "That explains every punch so far. The sheet has 5 folds, but a few take fewer."
}

test "what's said of too few folds depends only on the level" (puzzle: Puzzle) {
  sheet = Game(puzzle).after([:give_up]).practice
  var game = Game(puzzle)
  for fold in sheet.folds[..sheet.folds.size - 1] {
    game.play(:fold(fold))
    explained = all_spots().first_where(spot => {
      not sheet.holes(spot).is_empty() and game.practice.makes(spot, sheet.holes(spot))
    })

    punched = game.after([:punch(explained else continue)])
    expect prompt(punched) == Notice { text: with_too_few_folds(puzzle.level), tone: :plain }
  }
}
