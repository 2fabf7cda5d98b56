import ../rules/helpers { spot }

test "a piece of paper has only the holes that are in it" {
  triangle = [Point { x: 0, y: 0 }, Point { x: 8, y: 0 }, Point { x: 0, y: 8 }]
  holes = ["B1", "D4"].map(name => Cut { spot: spot(name), die: :diamond })
  expect paper_path(triangle, holes)
    == "M0 0L8 0L0 8ZM3 1m0 -0.85l0.85 0.85l-0.85 0.85l-0.85 -0.85z"
}

// A petal's path begins at one of its tips.
fn tip(die: Die) -> Text { outline_of(die).cut('q').0 }

test "each petal points the way that its name says, with y growing downward" {
  expect tip(:upright) == "m0 -0.95" and tip(:level) == "m-0.95 0"
  expect tip(:rising) == "m-0.93 0.93" and tip(:falling) == "m-0.93 -0.93"
}
