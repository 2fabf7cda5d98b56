import ../rules/helpers { Choice, folded, spot }

const quartered = [Fold { toward: :right, line: 6 }, Fold { toward: :down, line: 6 }]

fn is_near(seen: Vector, point: Point) -> Bool {
  (seen.x - F64(point.x)).abs() + (seen.y - F64(point.y)).abs() < 0.000001
}

test "a pose partway through has the folds that have begun" {
  expect Pose.partway(quartered, 0.0).folds.is_empty()
  expect Pose.partway(quartered, 1.0) == Pose { folds: quartered[..1] }
  expect Pose.partway(quartered, 1.25) == Pose { folds: quartered, progress: 0.25 }
}

test "a flap starts where it lay, and ends where the rules put it" {
  expect is_near(Pose { folds: quartered, progress: 0.0 }.locate(spot("A2")), spot("L2"))
  expect is_near(Pose { folds: quartered }.locate(spot("A2")), spot("L11"))
}

test "the facets of a finished pose are its layers, in place and in order" (choices: [Choice; 4]) {
  folds = folded(choices).folds
  facets = Pose { folds }.facets()
  layers = layers_of(folds)
  expect facets.map(each => each.outline) == layers.map(layer => layer.outline)
  for i, layer in layers {
    expect facets[i].shows_back() == (layer.turns.size % 2 == 1)
    m = facets[i].matrix
    for corner in layer.outline {
      (x, y) = (F64(corner.x), F64(corner.y))
      seen = Vector { x: m[0] * x + m[2] * y + m[4], y: m[1] * x + m[3] * y + m[5] }
      expect is_near(seen, layer.place(corner))
    }
  }
}
