import ../rules/helpers { spot }

test "a snowflake that's off center on its sheet is centered in its frame" {
  holes = ["A4", "D4", "A7", "D7"].map(name => Cut { spot: spot(name), die: :round })
  expect view_box(holes) == "-2 4 12 12"
}
