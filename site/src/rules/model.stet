// What folding means, for claims to refer to. Nothing here runs, and it shares no arithmetic with
// the code that it judges.
import ./geometry { Fold, Point, Spot, side }

pub spec data Position { x: Int, y: Int }

pub spec fn position(point: Point) -> Position { Position { x: point.x, y: point.y } }

// This is negative on the flap, and zero on the crease.
pub spec fn past_crease(fold: Fold, at: Position) -> Int {
  crease = 2 * fold.line
  match fold.toward {
    :right => at.x - crease
    :left => -at.x - crease
    :down => at.y - crease
    :up => -at.y - crease
    :down_right => at.x + at.y - crease
    :up_left => -at.x - at.y - crease
    :up_right => at.x - at.y - crease
    :down_left => at.y - at.x - crease
  }
}

pub spec fn after_fold(fold: Fold, at: Position) -> Position {
  if past_crease(fold, at) >= 0 { return at }
  crease = 2 * fold.line
  match fold.toward {
    :right => Position { x: 2 * crease - at.x, y: at.y }
    :left => Position { x: -2 * crease - at.x, y: at.y }
    :down => Position { x: at.x, y: 2 * crease - at.y }
    :up => Position { x: at.x, y: -2 * crease - at.y }
    :down_right => Position { x: crease - at.y, y: crease - at.x }
    :up_left => Position { x: -crease - at.y, y: -crease - at.x }
    :up_right => Position { x: at.y + crease, y: at.x - crease }
    :down_left => Position { x: at.y - crease, y: at.x + crease }
  }
}

// Where the paper that began at `home` lies after these folds.
pub spec fn landing(folds: [Fold], home: Point) -> Position {
  last = folds.last() else return position(home)
  after_fold(last, landing(folds[..folds.size - 1], home))
}

// Whether any of these folds ran through the paper that began at `home`.
pub spec fn is_creased(folds: [Fold], home: Point) -> Bool {
  last = folds.last() else return false
  earlier = folds[..folds.size - 1]
  is_creased(earlier, home) or past_crease(last, landing(earlier, home)) == 0
}

// Whether a crease lies under this spot, in any layer.
pub spec fn has_crease_at(folds: [Fold], spot: Spot) -> Bool {
  any home: Spot {
    landing(folds, home) == position(spot) and is_creased(folds, home)
  }
}

// Whether `fold`, made after the `earlier` ones, turns some paper over and leaves some lying still.
pub spec fn bends_paper(earlier: [Fold], fold: Fold) -> Bool {
  (any home: Spot { past_crease(fold, landing(earlier, home)) < 0 })
    and (any home: Spot { past_crease(fold, landing(earlier, home)) > 0 })
}

pub spec fn is_in_square(at: Position) -> Bool { 0 <= at.x <= side and 0 <= at.y <= side }

// A fold has to have paper on both sides, and keep it all inside the sheet's first square.
pub spec fn is_possible(earlier: [Fold], fold: Fold) -> Bool {
  bends_paper(earlier, fold)
    and (every home: Spot { is_in_square(after_fold(fold, landing(earlier, home))) })
}

// Whether each of these folds can be made in its turn, from a flat sheet.
pub spec fn are_possible(folds: [Fold]) -> Bool {
  every i, fold in folds { is_possible(folds[..i], fold) }
}

// Two points of the sheet are in one layer if each fold turned over both of them, or neither.
pub spec fn share_layer(folds: [Fold], a: Point, b: Point) -> Bool {
  last = folds.last() else return true
  earlier = folds[..folds.size - 1]
  share_layer(earlier, a, b)
    and (past_crease(last, landing(earlier, a)) < 0) == (past_crease(last, landing(earlier, b)) < 0)
}
