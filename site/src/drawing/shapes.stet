// Outlines, as the data of SVG paths.
import ../rules/cutting { Cut, Die }
import ../rules/geometry { Point }

// These are drawn from the middle of a cell, and stay inside it.
table outline_of(die: Die) -> Str {
  :round   => "m-0.55 0a0.55 0.55 0 0 0 1.1 0a0.55 0.55 0 0 0 -1.1 0z"
  :diamond => "m0 -0.85l0.85 0.85l-0.85 0.85l-0.85 -0.85z"
  :star    => "m0 -0.95q0.15 0.8 0.95 0.95q-0.8 0.15 -0.95 0.95q-0.15 -0.8 -0.95 -0.95q0.8 -0.15 0.95 -0.95z"
  :upright => "m0 -0.95q0.85 0.95 0 1.9q-0.85 -0.95 0 -1.9z"
  :level   => "m-0.95 0q0.95 0.85 1.9 0q-0.95 -0.85 -1.9 0z"
  :rising  => "m-0.93 0.93q0.23 -1.63 1.86 -1.86q-0.23 1.63 -1.86 1.86z"
  :falling => "m-0.93 -0.93q1.63 0.23 1.86 1.86q-1.63 -0.23 -1.86 -1.86z"
}

pub fn die_path(die: Die, at: Point) -> Text { "M{at.x} {at.y}{outline_of(die)}" }

pub fn holes_path(holes: [Cut]) -> Text {
  holes.map(hole => die_path(hole.die, hole.spot)).join("")
}

// A convex piece of paper, with those of the holes that are in it. Fill it by the even-odd rule.
pub fn paper_path(corners: [Point], holes: [Cut]) -> Text {
  edge = corners.map(corner => "{corner.x} {corner.y}").join("L")
  "M{edge}Z{holes_path(holes.filter(hole => encloses(corners, hole.spot)))}"
}

// The corners go clockwise on the screen.
fn encloses(corners: [Point], point: Point) -> Bool {
  for i, from in corners {
    to = corners[(i + 1) % corners.size]
    if (to.x - from.x) * (point.y - from.y) <= (to.y - from.y) * (point.x - from.x) { return false }
  }

  true
}
