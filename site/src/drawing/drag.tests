import ../rules/helpers { Choice, folded }
import ./pose { vector }

fn dragged(x1: F64, y1: F64, x2: F64, y2: F64) -> Fold? {
  fold_for_drag(Packet.flat(), Vector { x: x1, y: y1 }, Vector { x: x2, y: y2 })
}

expect dragged(0.5, 12.0, 19.0, 14.0) == Fold { toward: :right, line: 5 }
expect dragged(23.0, 23.0, 17.0, 16.5) == Fold { toward: :up_left, line: -20 }
expect dragged(5.0, 5.0, 5.5, 6.0) is none

test "a drag that overshoots gives the largest fold that fits" {
  expect dragged(12.0, 10.0, 12.0, 40.0) == Fold { toward: :down, line: 6 }
}

test "dragging a spot to its mirror image gives that fold" (
  choices: [Choice; 2],
  toward: Direction,
) {
  packet = folded(choices)
  for fold in packet.possible_folds(toward) {
    held = packet.footprint().first_where(spot => fold.moves(spot)) else panic("an idle fold")
    expect fold_for_drag(packet, vector(held), vector(fold.mirror(held))) == fold
  }
}
