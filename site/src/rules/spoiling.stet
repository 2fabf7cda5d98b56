// Folds that no more folds can mend. Nothing here runs.
//
// Folding never takes away a crease, and never parts two cells that have met. So a sheet is
// spoiled once a cell that has to get a hole lies on a crease, or has met one that mustn't get it.
//
// Three functions look for that, and differ in what they know and in which folds they judge:
// - `Search.is_spoiled` knows where every cell has to end up, and judges folds that have been made.
// - `Layout.would_be_spoiled_by` knows as much, and judges just the next fold, without making it.
// - `is_visibly_spoiled`, in clues.stet, knows only the holes of one of the player's punches. The
//   label of the Hint button goes by it, so it mustn't learn what the other two know.
import ./geometry { Fold, Spot }
import ./hint_model { can_finish, gets_hole }
import ./model { is_creased, landing }

// A punch at `goal` has to make a hole at `home`, but that cell has been creased, or has met
// `other`, where it mustn't make one.
pub spec fn is_spoiled(secret: [Fold], folds: [Fold], goal: Spot, home: Spot, other: Spot) -> Bool {
  gets_hole(secret, goal, home)
    and (is_creased(folds, home)
      or (landing(folds, other) == landing(folds, home) and not gets_hole(secret, goal, other)))
}

pub proof fn spoiled_for_good(
  secret: [Fold],
  folds: [Fold],
  more: Int,
  goal: Spot,
  home: Spot,
  other: Spot,
) {
  claim if is_spoiled(secret, folds, goal, home, other) { not can_finish(secret, folds, more) }
  decreases max(more, 0)

  if more <= 0 or not is_spoiled(secret, folds, goal, home, other) { return }
  prove every fold: Fold { not can_finish(secret, folds + [fold], more - 1) } by {
    spoiled_for_good(secret, folds + [fold], more - 1, goal, home, other)
  }
}
