import ../rules/geometry { all_spots }
import ../rules/helpers { Choice, folded }

// Twice the area of the triangle abc, with a sign that says which way it turns.
fn turn(a: Point, b: Point, c: Point) -> Int {
  (b.x - a.x) * (c.y - a.y) - (b.y - a.y) * (c.x - a.x)
}

fn turns_round(outline: [Point], point: Point) -> List<Int> {
  List.filled_by(outline.size, i => turn(outline[i], outline[(i + 1) % outline.size], point))
}

fn is_inside(outline: [Point], point: Point) -> Bool {
  turns = turns_round(outline, point)
  turns.all(area => area > 0) or turns.all(area => area < 0)
}

test "no paper is lost or gained" (choices: [Choice; 6]) {
  layers = layers_of(folded(choices).folds)
  expect layers.sum(layer => turns_round(layer.outline, Point { x: 0, y: 0 }).sum()) == 2 * 24 * 24
}

test "a punch makes one hole in each layer that's drawn beneath it" (choices: [Choice; 5]) {
  packet = folded(choices)
  layers = layers_of(packet.folds)
  shapes = layers.map(layer => layer.outline.map(corner => layer.place(corner)))
  for spot in all_spots() {
    if packet.is_crease(spot) { continue }
    holes = packet.holes(spot)
    for i, layer in layers {
      expected = if is_inside(shapes[i], spot) { 1 } else { 0 }
      expect holes.count(hole => is_inside(layer.outline, hole)) == expected
    }
  }
}

test "a flap lands on top, with its layers reversed" {
  layers = layers_of([Fold { toward: :right, line: 6 }, Fold { toward: :down, line: 6 }])
  routes = layers.map(layer => layer.turns.map(fold => fold.toward.name).join(" "))
  expect routes == ["", "right", "right down", "down"]
}
