// The lemmas that let the search pass over a fold. Nothing here runs.
import ./cutting { Cut }
import ./geometry { Fold, Point, Spot }
import ./hint_model {
  can_finish, gets_hole, has_no_spot_twice, is_accepted, is_good_advice, leads_on,
}
import ./model { after_fold, is_creased, is_possible, landing, past_crease, position }
import ./packet { Packet, gives_same_holes }
import ./request_model { holes_left, holes_of_cut }

pub proof fn accepted_is_the_same_holes(sheet: Packet, guess: Packet) {
  claim gives_same_holes(sheet, guess) == is_accepted(sheet.folds, guess.folds)
}

pub proof fn carrying_is_folding(folds: [Fold], home: Spot, place: Point, fold: Fold) {
  require position(place) == landing(folds, home)
  claim position(fold.carry(place)) == landing(folds + [fold], home)
  claim fold.offset(place) == past_crease(fold, position(place))
  claim fold.offset(fold.mirror(place)) == -fold.offset(place)
}

// The envelope's own folds are one way to finish.
pub proof fn own_folds_finish(sheet: Packet, count: Int) {
  require 0 <= count <= sheet.folds.size
  claim can_finish(sheet.folds, sheet.folds[..count], sheet.folds.size - count)
  decreases sheet.folds.size - count

  if count == sheet.folds.size { return }
  own_folds_finish(sheet, count + 1)
}

pub proof fn more_folds_do_no_harm(secret: [Fold], folds: [Fold], fewer: Int, more: Int) {
  require fewer <= more
  claim if can_finish(secret, folds, fewer) { can_finish(secret, folds, more) }
  decreases max(fewer, 0)

  if fewer <= 0 { return }
  prove every fold: Fold {
    if can_finish(secret, folds + [fold], fewer - 1) {
      can_finish(secret, folds + [fold], more - 1)
    }
  } by {
    more_folds_do_no_harm(secret, folds + [fold], fewer - 1, more - 1)
  }
}

// If folds can be finished, then so can any start of them, by way of the rest.
pub proof fn a_start_can_finish(secret: [Fold], folds: [Fold], count: Int, more: Int) {
  require 0 <= count <= folds.size and more >= 0
  require every i, fold in folds { is_possible(folds[..i], fold) }
  claim if can_finish(secret, folds, more) {
    can_finish(secret, folds[..count], more + folds.size - count)
  }

  decreases folds.size - count

  if count == folds.size { return }
  a_start_can_finish(secret, folds, count + 1, more)
}

// So a hint with the same kept folds is the same hint.
pub proof fn only_one_fold_is_best(secret: [Fold], kept: [Fold], one: Fold?, other: Fold?) {
  claim if is_good_advice(secret, kept, one) and is_good_advice(secret, kept, other) {
    one == other
  }

  prove every fewer: Int {
    every more: Int {
      if fewer <= more and can_finish(secret, kept, fewer) { can_finish(secret, kept, more) }
    }
  } by {
    more_folds_do_no_harm(secret, kept, fewer, more)
  }
}

// A cell that should get a hole has been creased, or has met one that shouldn't get the same.
pub spec fn is_spoiled(secret: [Fold], folds: [Fold], goal: Spot, home: Spot, other: Spot) -> Bool {
  gets_hole(secret, goal, home)
    and (is_creased(folds, home)
      or (landing(folds, other) == landing(folds, home) and not gets_hole(secret, goal, other)))
}

pub proof fn spoiled_for_good(
  secret: [Fold],
  folds: [Fold],
  more: Int,
  goal: Spot,
  home: Spot,
  other: Spot,
) {
  claim if is_spoiled(secret, folds, goal, home, other) { not can_finish(secret, folds, more) }
  decreases max(more, 0)

  if more <= 0 or not is_spoiled(secret, folds, goal, home, other) { return }
  prove every fold: Fold { not can_finish(secret, folds + [fold], more - 1) } by {
    spoiled_for_good(secret, folds + [fold], more - 1, goal, home, other)
  }
}

pub proof fn same_cuts_open_alike(packet: Packet, a: [Cut], b: [Cut]) {
  require has_no_spot_twice(a) and has_no_spot_twice(b)
  require every cut: Cut { a.has(cut) == b.has(cut) }
  claim is_permutation(holes_left(packet, a), holes_left(packet, b))
  decreases a.size

  last = a.last() else return
  at = b.find(last) else return
  (before, after) = (b[..at], b[at + 1..])
  same_cuts_open_alike(packet, a[..a.size - 1], before + after)
  prove holes_left(packet, b)
    == holes_left(packet, before) + holes_of_cut(packet, last) + holes_left(packet, after)
}
