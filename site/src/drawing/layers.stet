// The shapes of a folded sheet's layers. These are only for drawing: a punch is decided by Packet.
import ../rules/geometry { Fold, Point, side }

// `outline` is the layer's part of the flat sheet, and `turns` are the folds that turned it over.
pub data Layer { outline: List<Point>, turns: List<Fold> }

// Where a point of this layer lies in the folded sheet.
pub fn Layer.place(self, home: Point) -> Point {
  var point = home
  for fold in @turns { point = fold.mirror(point) }
  point
}

// The layers that these folds make, from the bottom up.
pub fn layers_of(folds: [Fold]) -> List<Layer> {
  corners = [(0, 0), (side, 0), (side, side), (0, side)].map(((x, y)) => Point { x, y })
  var layers: List<Layer> = [Layer { outline: corners, turns: [] }]
  for fold in folds {
    (still, flap) = split(layers, fold)
    layers = still + flap.reversed().map(layer => Layer { ..layer, turns: layer.turns + [fold] })
  }

  layers
}

// Cuts the layers along a crease, into the parts that lie still and the parts that are about to
// move.
pub fn split(layers: [Layer], fold: Fold) -> (List<Layer>, List<Layer>) {
  (
    layers.filter_map(layer => layer.part(point => fold.offset(point))),
    layers.filter_map(layer => layer.part(point => -fold.offset(point))),
  )
}

// The part of the layer that lies where `offset` is positive.
fn Layer.part(self, offset: fn(Point) -> Int) -> Layer? {
  offsets = @outline.map(corner => offset(@place(corner)))
  if offsets.all(distance => distance <= 0) { return none }

  var outline = List<Point>()
  for i, corner in @outline {
    next = (i + 1) % @outline.size
    if offsets[i] >= 0 { outline.push(corner) }
    if offsets[i] * offsets[next] < 0 {
      outline.push(between(corner, @outline[next], offsets[i], offsets[i] - offsets[next]))
    }
  }

  Layer { outline, turns: @turns }
}

// The division is exact, since creases and edges only ever meet at whole coordinates.
fn between(from: Point, to: Point, part: Int, whole: Int) -> Point {
  Point { x: from.x + (to.x - from.x) * part / whole, y: from.y + (to.y - from.y) * part / whole }
}
