// The proof that a punch makes exactly one hole in each layer beneath it. Nothing here runs.
import ./geometry { Fold, Point, Spot }
import ./model { Position, after_fold, has_crease_at, is_in_square, landing, position, share_layer }
import ./packet { Packet }

proof fn a_layer_never_overlaps_itself(folds: [Fold], a: Point, b: Point) {
  claim if share_layer(folds, a, b) and landing(folds, a) == landing(folds, b) { a == b }

  if folds.size > 0 { a_layer_never_overlaps_itself(folds[..folds.size - 1], a, b) }
}

spec fn is_mid_cell(at: Position) -> Bool { at.x % 2 != 0 and at.y % 2 != 0 }

proof fn a_fold_keeps_to_the_grid(fold: Fold, at: Position) {
  claim is_mid_cell(after_fold(fold, at)) == is_mid_cell(at)
}

proof fn only_the_middle_of_a_cell_lands_on_one(folds: [Fold], home: Point) {
  claim is_mid_cell(landing(folds, home)) == is_mid_cell(position(home))

  last = folds.last() else return
  earlier = folds[..folds.size - 1]
  only_the_middle_of_a_cell_lands_on_one(earlier, home)
  a_fold_keeps_to_the_grid(last, landing(earlier, home))
}

// Take any point of the sheet that lies under the punch. It gets a hole, and no other point of its
// layer does.
pub proof fn one_hole_in_each_layer(packet: Packet, spot: Spot, paper: Point, other: Spot) {
  require is_in_square(position(paper)) and landing(packet.folds, paper) == position(spot)
  require not has_crease_at(packet.folds, spot)
  claim packet.holes(spot).any(hole => hole == paper)
  claim if packet.holes(spot).has(other) and share_layer(packet.folds, paper, other) {
    other == paper
  }

  only_the_middle_of_a_cell_lands_on_one(packet.folds, paper)
  a_layer_never_overlaps_itself(packet.folds, paper, other)
}
