// The lemmas about accepted folds and folds that are on track, as hint_model.stet defines them.
// Nothing here runs.
import ./geometry { Fold }
import ./hint_model { can_finish, is_accepted, is_good_advice }
import ./model { are_possible }
import ./packet { Packet, gives_same_holes }

pub proof fn accepted_is_the_same_holes(sheet: Packet, guess: Packet) {
  claim gives_same_holes(sheet, guess) == is_accepted(sheet.folds, guess.folds)
}

// The envelope's own folds are one way to finish.
pub proof fn own_folds_finish(sheet: Packet, count: Int) {
  require 0 <= count <= sheet.folds.size
  claim can_finish(sheet.folds, sheet.folds[..count], sheet.folds.size - count)
  decreases sheet.folds.size - count

  if count == sheet.folds.size { return }
  own_folds_finish(sheet, count + 1)
}

pub proof fn more_folds_do_no_harm(secret: [Fold], folds: [Fold], fewer: Int, more: Int) {
  require fewer <= more
  claim if can_finish(secret, folds, fewer) { can_finish(secret, folds, more) }
  decreases max(fewer, 0)

  if fewer <= 0 { return }
  prove every fold: Fold {
    if can_finish(secret, folds + [fold], fewer - 1) {
      can_finish(secret, folds + [fold], more - 1)
    }
  } by {
    more_folds_do_no_harm(secret, folds + [fold], fewer - 1, more - 1)
  }
}

// If folds can be finished, then so can any start of them, by way of the rest.
pub proof fn a_start_can_finish(secret: [Fold], folds: [Fold], count: Int, more: Int) {
  require 0 <= count <= folds.size and more >= 0
  require are_possible(folds)
  claim if can_finish(secret, folds, more) {
    can_finish(secret, folds[..count], more + folds.size - count)
  }

  decreases folds.size - count

  if count == folds.size { return }
  a_start_can_finish(secret, folds, count + 1, more)
}

// So a hint with the same kept folds is the same hint.
pub proof fn only_one_fold_is_best(secret: [Fold], kept: [Fold], one: Fold?, other: Fold?) {
  claim if is_good_advice(secret, kept, one) and is_good_advice(secret, kept, other) {
    one == other
  }

  prove every fewer: Int {
    every more: Int {
      if fewer <= more and can_finish(secret, kept, fewer) { can_finish(secret, kept, more) }
    }
  } by {
    more_folds_do_no_harm(secret, kept, fewer, more)
  }
}
