import ../rules/helpers { spot }

test "a piece of paper has only the holes that are in it" {
  triangle = [Point { x: 0, y: 0 }, Point { x: 8, y: 0 }, Point { x: 0, y: 8 }]
  holes = ["B1", "D4"].map(name => Cut { spot: spot(name), die: :diamond })
  expect paper_path(triangle, holes)
    == "M0 0L8 0L0 8ZM3 1m0 -0.85l0.85 0.85l-0.85 0.85l-0.85 -0.85z"
}
