// What a hint has to be, for claims to refer to. Nothing here runs, and it shares no code with the
// search.
import ./cutting { Cut, Die }
import ./geometry { Fold, Spot, comes_before }
import ./model { are_possible, has_crease_at, is_possible, landing, position }

pub spec fn gets_hole(folds: [Fold], spot: Spot, home: Spot) -> Bool {
  landing(folds, home) == position(spot) and not has_crease_at(folds, spot)
}

// `secret` has the envelope's own folds.
pub spec fn is_accepted(secret: [Fold], folds: [Fold]) -> Bool {
  every spot: Spot {
    has_crease_at(secret, spot)
      or (every home: Spot {
        gets_hole(folds, spot, home) == gets_hole(secret, spot, home)
      })
  }
}

// Whether these folds would be accepted, now or after at most `more` others.
pub spec fn can_finish(secret: [Fold], folds: [Fold], more: Int) -> Bool {
  decreases max(more, 0)

  is_accepted(secret, folds)
    or (more > 0
      and (any fold: Fold {
        is_possible(folds, fold) and can_finish(secret, folds + [fold], more - 1)
      }))
}

// An envelope has its level's number of folds.
pub spec fn is_on_track(secret: [Fold], folds: [Fold]) -> Bool {
  can_finish(secret, folds, secret.size - folds.size)
}

// Whether making `fold` next can get to accepted folds in `more`, counting itself.
pub spec fn leads_on(secret: [Fold], folds: [Fold], fold: Fold, more: Int) -> Bool {
  is_possible(folds, fold) and can_finish(secret, folds + [fold], more - 1)
}

// The arrows are on the page in Direction's order, and a later line leaves a larger flap behind it.
pub spec fn wins_tie(a: Fold, b: Fold) -> Bool {
  Int(a.toward) < Int(b.toward) or (a.toward == b.toward and a.line < b.line)
}

// No fold gets to accepted folds in fewer, and none that takes as few wins the tie.
pub spec fn is_best_next(secret: [Fold], folds: [Fold], next: Fold) -> Bool {
  any more in 1..=secret.size - folds.size {
    leads_on(secret, folds, next, more)
      and not can_finish(secret, folds, more - 1)
      and (every other: Fold {
        not (wins_tie(other, next) and leads_on(secret, folds, other, more))
      })
  }
}

// The kept folds are on track, and the next is the best, or there's none if they'd be accepted.
pub spec fn is_good_advice(secret: [Fold], kept: [Fold], next: Fold?) -> Bool {
  are_possible(kept)
    and is_on_track(secret, kept)
    and (if next is some(fold) {
      is_best_next(secret, kept, fold)
    } else {
      is_accepted(secret, kept)
    })
}

pub spec fn is_longest_start(secret: [Fold], folds: [Fold], kept: [Fold]) -> Bool {
  folds.starts_with(kept)
    and (every count in kept.size + 1..=folds.size { not is_on_track(secret, folds[..count]) })
}

// No cut at this spot is missing, unwanted or the wrong shape.
pub spec fn is_right(made: [Cut], wanted: [Cut], spot: Spot) -> Bool {
  every die: Die { made.has(Cut { spot, die }) == wanted.has(Cut { spot, die }) }
}

pub spec fn is_first_wrong(made: [Cut], wanted: [Cut], spot: Spot) -> Bool {
  not is_right(made, wanted, spot)
    and (every earlier: Spot {
      if comes_before(earlier, spot) { is_right(made, wanted, earlier) }
    })
}
