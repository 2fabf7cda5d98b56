// Cutting shapes through a folded sheet.
import ./geometry { Direction, Point, Spot, all_spots }
import ./hint_model { is_first_wrong }
import ./model { landing, position }
import ./packet { Packet }
import ./request_model { has_no_spot_twice, holes_left, shape_left }
import ./request_proofs { is_row_by_row, mirrors_commute }

// The shapes that can be cut. Each fits inside one cell.
pub table Die | title: Str {
  round       | "Round"
  diamond     | "Diamond"
  star        | "Star"
  upright     | "Upright petal"
  rising      | "Rising petal"
  level       | "Level petal"
  falling     | "Falling petal"
}

// A shape as it looks on paper that has been turned over in this direction.
pub fn Die.mirrored(self, toward: Direction) -> Die {
  match self {
    :upright if toward.is_diagonal() => :level
    :level if toward.is_diagonal() => :upright
    :rising if not toward.is_diagonal() => :falling
    :falling if not toward.is_diagonal() => :rising
    else => self
  }
}

pub data Cut { spot: Spot, die: Die }

// The holes that these cuts leave in the opened sheet, in reading order.
pub fn opened(packet: Packet, cuts: [Cut]) -> List<Cut> {
  claim is_permutation(result, holes_left(packet, cuts))
  claim is_row_by_row(result)

  holes = cuts.flat_map(cut => packet.holes(cut.spot)
    .map(home => Cut { spot: home, die: die_at(packet, home, cut.die) }))
  prove holes == holes_left(packet, cuts)
  holes.sorted_by(hole => (hole.spot.y, hole.spot.x))
}

// What a cut with `die` leaves at `home`. Each mirror only swaps a pair of petals, so their order
// doesn't matter, and this is also the die that would leave `die` there.
pub fn die_at(packet: Packet, home: Spot, die: Die) -> Die {
  claim result == shape_left(packet.folds, home, die)

  var point: Point = home, shape = die
  for i, fold in packet.folds {
    invariant position(point) == landing(packet.folds[..i], home)
    invariant shape == shape_left(packet.folds[..i], home, die)

    proof mirrors_commute(packet.folds[..i], home, fold, die)
    if fold.moves(point) { shape = shape.mirrored(fold.toward) }
    point = fold.carry(point)
  }

  shape
}

// The spots where a hole is missing, isn't wanted or has the wrong shape.
pub fn mistakes(made: [Cut], wanted: [Cut]) -> List<Spot> {
  all_spots().filter(
    spot => made.first_where(hole => hole.spot == spot)
      != wanted.first_where(hole => hole.spot == spot)
  )
}

// The shape that a spot of the folded sheet should be cut with, or none if it should be whole.
pub data CutHint { spot: Spot, die: Die? }

pub spec fn CutHint.is_true_to(self, cuts: [Cut]) -> Bool {
  every die: Die { cuts.has(Cut { spot: @spot, die }) == (@die == die) }
}

fn die_cut_at(cuts: [Cut], spot: Spot) -> Die? { cuts.first_where(cut => cut.spot == spot)?.die }

pub fn CutHint.is_followed(self, cuts: [Cut]) -> Bool {
  claim if has_no_spot_twice(cuts) { result == @is_true_to(cuts) }

  die_cut_at(cuts, @spot) == @die
}

// The hint for the first spot that's wrong, row by row.
pub fn cut_hint(made: [Cut], wanted: [Cut]) -> CutHint? {
  proved require has_no_spot_twice(made) and has_no_spot_twice(wanted)
  claim if result is some(hint) {
    is_first_wrong(made, wanted, hint.spot) and hint.is_true_to(wanted)
  } else {
    every cut: Cut { made.has(cut) == wanted.has(cut) }
  }

  spot = try mistakes(made, wanted).first()
  CutHint { spot, die: die_cut_at(wanted, spot) }
}
