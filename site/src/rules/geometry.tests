expect spot_name(spot_at(0, 0)) == "A1"
expect spot_name(spot_at(11, 9)) == "L10"
expect all_spots().size == 144

fn carried(toward: Direction, line: Line, column: Int, row: Int) -> Text {
  spot_name(Fold { toward, line }.carry(spot_at(column, row)))
}

test "a straight fold carries the flap across, and leaves the rest" {
  expect carried(:right, 4, 0, 2) == "H3"
  expect carried(:right, 4, 4, 2) == "E3"
  expect carried(:left, -9, 11, 0) == "G1"
  expect carried(:down, 6, 1, 5) == "B7"
  expect carried(:up, -6, 1, 11) == "B1"
}

test "a diagonal fold swaps rows for columns" {
  expect carried(:down_left, 0, 5, 1) == "B6"
  expect carried(:up_right, 0, 1, 5) == "F2"
  expect carried(:down_right, 4, 1, 0) == "D3"
  expect carried(:up_left, -12, 11, 11) == "A1"
}

test "a spot on a diagonal crease stays where it is" { expect carried(:down_left, 0, 3, 3) == "D4" }

test "mirroring twice changes nothing" (fold: Fold, x: i8, y: i8) {
  point = Point { x, y }
  expect fold.mirror(fold.mirror(point)) == point
}

expect Fold { toward: :left, line: -5 }.ends() == (Point { x: 10, y: 0 }, Point { x: 10, y: 24 })
expect Fold { toward: :down_right, line: 3 }.ends() == (Point { x: 0, y: 6 }, Point { x: 6, y: 0 })
