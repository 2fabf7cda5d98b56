// The lemmas behind the claims about cutting and requests. Nothing here runs.
import ./cutting { Cut, Die }
import ./geometry { Fold, Point, Spot, comes_before }
import ./model { landing, position }
import ./packet { Packet, gives_same_holes, same_holes_are_listed_alike }
import ./request_model {
  flipped, has_hole, has_no_spot_twice, holes_left, holes_of_cut, is_snowflake, is_symmetrical,
  make_a_plain_snowflake, make_a_snowflake, shape_left, transposed, turned_over,
}

pub proof fn mirrors_commute(folds: [Fold], home: Point, fold: Fold, die: Die) {
  claim shape_left(folds, home, turned_over(fold, die))
    == turned_over(fold, shape_left(folds, home, die))

  last = folds.last() else return
  mirrors_commute(folds[..folds.size - 1], home, fold, die)
  mirrors_commute(folds[..folds.size - 1], home, fold, turned_over(last, die))
}

proof fn round_stays_round(folds: [Fold], home: Point) {
  claim shape_left(folds, home, :round) == :round

  if folds.size > 0 { round_stays_round(folds[..folds.size - 1], home) }
}

pub spec fn has_two_mirrors(holes: [Cut], hub: Point) -> Bool {
  every hole in holes {
    (x, y) = (hole.spot.x - hub.x, hole.spot.y - hub.y)
    has_hole(holes, hub, -x, y, flipped(hole.die))
      and has_hole(holes, hub, -y, -x, transposed(hole.die))
  }
}

pub proof fn two_mirrors_make_eight_arms(holes: [Cut], hub: Point) {
  require has_two_mirrors(holes, hub)
  claim is_symmetrical(holes, hub)
}

pub proof fn order_does_not_matter(a: [Cut], b: [Cut]) {
  require is_permutation(a, b) and is_snowflake(a)
  claim is_snowflake(b)
}

proof fn round_cuts_open_alike(a: Packet, b: Packet, cuts: [Cut]) {
  require every cut in cuts { cut.die == :round and a.holes(cut.spot) == b.holes(cut.spot) }
  claim holes_left(a, cuts) == holes_left(b, cuts)

  last = cuts.last() else return
  round_cuts_open_alike(a, b, cuts[..cuts.size - 1])
  prove every home: Spot {
    shape_left(a.folds, home, :round) == shape_left(b.folds, home, :round)
  } by {
    round_stays_round(a.folds, home)
    round_stays_round(b.folds, home)  // So both sides are round.
  }

  prove holes_of_cut(a, last) == holes_of_cut(b, last)
}

pub proof fn plain_cuts_suit_any_accepted_folds(sheet: Packet, packet: Packet, cuts: [Cut]) {
  require gives_same_holes(sheet, packet) and make_a_plain_snowflake(sheet, cuts)
  claim make_a_snowflake(packet, cuts)

  prove every cut in cuts { packet.holes(cut.spot) == sheet.holes(cut.spot) } by {
    same_holes_are_listed_alike(sheet, packet, cut.spot)
  }

  round_cuts_open_alike(sheet, packet, cuts)
}

pub spec fn is_row_by_row(holes: [Cut]) -> Bool {
  every i in 1..holes.size { not comes_before(holes[i].spot, holes[i - 1].spot) }
}

spec fn has_one_shape_a_spot(holes: [Cut]) -> Bool {
  every a in holes {
    every b in holes { a.spot != b.spot or a.die == b.die }
  }
}

pub proof fn a_spot_has_one_hole(packet: Packet, cuts: [Cut]) {
  require has_no_spot_twice(cuts)
  claim has_one_shape_a_spot(holes_left(packet, cuts))

  prove every hole in holes_left(packet, cuts) {
    any cut in cuts {
      landing(packet.folds, hole.spot) == position(cut.spot)
        and hole.die == shape_left(packet.folds, hole.spot, cut.die)
    }
  }
}

pub proof fn same_holes_sort_alike(a: [Cut], b: [Cut]) {
  require is_permutation(a, b) and is_row_by_row(a) and is_row_by_row(b) and has_one_shape_a_spot(a)
  claim a == b

  permutation_sorted(a, b, (first, second) => comes_before(first.spot, second.spot))
}

pub proof fn same_cuts_open_alike(packet: Packet, a: [Cut], b: [Cut]) {
  require has_no_spot_twice(a) and has_no_spot_twice(b)
  require every cut: Cut { a.has(cut) == b.has(cut) }
  claim is_permutation(holes_left(packet, a), holes_left(packet, b))
  decreases a.size

  last = a.last() else return
  at = b.find(last) else return
  (before, after) = (b[..at], b[at + 1..])
  same_cuts_open_alike(packet, a[..a.size - 1], before + after)
  prove holes_left(packet, b)
    == holes_left(packet, before) + holes_of_cut(packet, last) + holes_left(packet, after)
}
