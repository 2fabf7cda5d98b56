// Turns a drag across the practice sheet into a fold.
import ../rules/geometry { Direction, Fold }
import ../rules/packet { Packet }
import ./pose { Vector }

// A drag that's shorter than this means no fold, so going back to the start calls one off.
const shortest_drag = 1.5

fn reach(toward: Direction, x: F64, y: F64) -> F64 { F64(toward.dx) * x + F64(toward.dy) * y }

// The fold that comes closest to carrying the paper at `from` over to `to`.
pub fn fold_for_drag(packet: Packet, from: Vector, to: Vector) -> Fold? {
  (dx, dy) = (to.x - from.x, to.y - from.y)
  if dx.hypot(dy) < shortest_drag { return none }
  toward = try Direction.all.max_by(way => reach(way, dx, dy) / F64(way.dx).hypot(F64(way.dy)))
  halfway = reach(toward, from.x + dx / 2.0, from.y + dy / 2.0)
  packet.possible_folds(toward).min_by(fold => (F64(2 * fold.line) - halfway).abs())
}
