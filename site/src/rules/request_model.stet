// What cutting means and what a request has to be, for claims to refer to. Nothing here runs, and
// it shares no arithmetic or limits with the designer.
import ./cutting { Cut, Die }
import ./geometry { Fold, Point }
import ./model { landing, past_crease }
import ./packet { Packet }

// A shape that's flipped from left to right, or from top to bottom.
pub spec fn flipped(die: Die) -> Die {
  match die {
    :rising => :falling
    :falling => :rising
    else => die
  }
}

// A shape that's flipped about either diagonal.
pub spec fn transposed(die: Die) -> Die {
  match die {
    :upright => :level
    :level => :upright
    else => die
  }
}

// The shape that `die` leaves at `home`, once the folds have been undone from the last to the
// first.
pub spec fn shape_left(folds: [Fold], home: Point, die: Die) -> Die {
  last = folds.last() else return die
  earlier = folds[..folds.size - 1]
  shape_left(
    earlier,
    home,
    if past_crease(last, landing(earlier, home)) < 0 { turned_over(last, die) } else { die },
  )
}

pub spec fn turned_over(fold: Fold, die: Die) -> Die {
  if fold.toward is (:left | :right | :up | :down) { flipped(die) } else { transposed(die) }
}

pub spec fn holes_of_cut(packet: Packet, cut: Cut) -> [Cut] {
  packet.holes(cut.spot)
    .map(home => Cut { spot: home, die: shape_left(packet.folds, home, cut.die) })
}

pub spec fn holes_left(packet: Packet, cuts: [Cut]) -> [Cut] {
  cuts.flat_map(cut => holes_of_cut(packet, cut))
}

// Whether there's a hole of this shape, `x` across and `y` down from the hub.
pub spec fn has_hole(holes: [Cut], hub: Point, x: Int, y: Int, die: Die) -> Bool {
  any hole in holes {
    hole.spot.x == hub.x + x and hole.spot.y == hub.y + y and hole.die == die
  }
}

// A hole has a twin in each of a square's four mirrors, and after each of its three turns.
pub spec fn has_seven_twins(holes: [Cut], hub: Point, hole: Cut) -> Bool {
  (x, y, die) = (hole.spot.x - hub.x, hole.spot.y - hub.y, hole.die)
  has_hole(holes, hub, -x, y, flipped(die))
    and has_hole(holes, hub, x, -y, flipped(die))
    and has_hole(holes, hub, y, x, transposed(die))
    and has_hole(holes, hub, -y, -x, transposed(die))
    and has_hole(holes, hub, -y, x, flipped(transposed(die)))
    and has_hole(holes, hub, -x, -y, die)
    and has_hole(holes, hub, y, -x, flipped(transposed(die)))
}

pub spec fn is_symmetrical(holes: [Cut], hub: Point) -> Bool {
  every hole in holes { has_seven_twins(holes, hub, hole) }
}

pub spec fn has_no_spot_twice(cuts: [Cut]) -> Bool {
  every i in 0..cuts.size {
    every j in 0..i { cuts[i].spot != cuts[j].spot }
  }
}

// There are at most eleven cuts. Each has a spot to itself, on the paper and off its creases.
pub spec fn can_be_made(packet: Packet, cuts: [Cut]) -> Bool {
  cuts.size <= 11
    and (every cut in cuts { not packet.holes(cut.spot).is_empty() })
    and has_no_spot_twice(cuts)
}

pub spec fn is_snowflake(holes: [Cut]) -> Bool {
  40 <= holes.size <= 56 and (any hub: Point { is_symmetrical(holes, hub) })
}

pub spec fn make_a_snowflake(packet: Packet, cuts: [Cut]) -> Bool {
  can_be_made(packet, cuts) and is_snowflake(holes_left(packet, cuts))
}

// Round holes don't depend on which way up their layers lie, so these suit any accepted folds.
pub spec fn make_a_plain_snowflake(packet: Packet, cuts: [Cut]) -> Bool {
  make_a_snowflake(packet, cuts) and (every cut in cuts { cut.die == :round })
}
