// A sheet that's partway through a fold, as it's seen from above.
import ../rules/geometry { Fold, Point }
import ./layers { Layer, layers_of, split }

// All the folds but the last are complete, and that one is `progress` of the way over, from 0 to 1.
pub data Pose { folds: List<Fold>, progress: F64 = 1.0 }

// The pose after `amount` of these folds, where 1.5 is halfway through the second.
pub fn Pose.partway(folds: [Fold], amount: F64) -> Pose {
  begun = amount.ceil().to_int_clamped(0, folds.size)
  Pose { folds: folds[..begun], progress: amount - F64(begun - 1) }
}

pub data Vector { x: F64, y: F64 }

pub fn vector(point: Point) -> Vector { Vector { x: F64(point.x), y: F64(point.y) } }

// The eye is a little to the lower right, so paper that's lifted seems to shift by this much.
const lean = Vector { x: -0.1, y: -0.22 }
const half_turn = 3.141592653589793

// Where the paper at a point of the flap is seen, as it swings round the crease.
fn swing(fold: Fold, progress: F64, point: Point) -> Vector {
  (from, to) = (vector(point), vector(fold.mirror(point)))
  across = (1.0 - (progress * half_turn).cos()) / 2.0
  radius = F64(-fold.offset(point)) / (if fold.toward.is_diagonal() { (2.0).sqrt() } else { 1.0 })
  height = radius * (progress * half_turn).sin()
  Vector {
    x: from.x + (to.x - from.x) * across + height * lean.x,
    y: from.y + (to.y - from.y) * across + height * lean.y,
  }
}

// Where a point of the flat sheet is seen.
pub fn Pose.locate(self, home: Point) -> Vector {
  last = @folds.last() else return vector(home)
  var point = home
  for fold in @folds[..@folds.size - 1] { point = fold.carry(point) }
  if last.moves(point) { swing(last, @progress, point) } else { vector(point) }
}

// A layer to draw. Its `outline` is on the flat sheet, and `matrix` takes it to where it's seen, in
// the order of SVG's `matrix()`. `tilt` is 0 when it lies flat, and 1 when it stands upright.
pub data Facet { outline: List<Point>, matrix: [F64; 6], tilt: F64 }

pub fn Facet.shows_back(self) -> Bool { @matrix[0] * @matrix[3] < @matrix[1] * @matrix[2] }

fn facet(layer: Layer, tilt: F64, seen_at: fn(Point) -> Vector) -> Facet {
  origin = seen_at(layer.place(Point { x: 0, y: 0 }))
  right = seen_at(layer.place(Point { x: 1, y: 0 }))
  down = seen_at(layer.place(Point { x: 0, y: 1 }))
  matrix = [
    right.x - origin.x,
    right.y - origin.y,
    down.x - origin.x,
    down.y - origin.y,
    origin.x,
    origin.y,
  ]
  Facet { outline: layer.outline, matrix, tilt }
}

// The facets, in the order in which to paint them.
pub fn Pose.facets(self) -> List<Facet> {
  last = @folds.last() else return lying(layers_of([]))
  (still, flap) = split(layers_of(@folds[..@folds.size - 1]), last)
  tilt = (@progress * half_turn).sin()
  lifted = flap.map(layer => facet(layer, tilt, point => swing(last, @progress, point)))

  // Once the flap has passed the line of sight, its bottom layer is the nearest.
  has_turned = lifted[0].shows_back() != (flap[0].turns.size % 2 == 1)
  lying(still) + (if has_turned { lifted.reversed() } else { lifted })
}

fn lying(layers: [Layer]) -> List<Facet> {
  layers.map(layer => facet(layer, 0.0, point => vector(point)))
}
