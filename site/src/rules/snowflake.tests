import ./puzzle { Level, Puzzle }

// A quarter turn about the hub. The designer works with mirrors, so this shares none of its code.
fn turned(hub: Point, hole: Cut) -> Cut? {
  spot = try Spot.of(Point { x: hub.x - (hole.spot.y - hub.y), y: hub.y + (hole.spot.x - hub.x) })
  die: Die = match hole.die {
    :upright => :level
    :level => :upright
    :rising => :falling
    :falling => :rising
    else => hole.die
  }

  Cut { spot, die }
}

test "every puzzle asks for a full, symmetrical snowflake that takes few cuts" {
  set_time_limit(120s)
  level = each(Level.note, Level.letter, Level.parcel, Level.riddle)
  number = each(1..=12)
  packet = Puzzle { level, number }.secret()
  cuts = design(packet, number)
  holes = opened(packet, cuts)
  expect cuts.size <= 11 and 40 <= holes.size <= 56
  expect Set.of(holes.map(hole => hole.spot)).size == holes.size
  expect cuts.all(cut => not packet.holes(cut.spot).is_empty())
  expect hubs.any(hub => holes.all(hole => turned(hub, hole) is some(image) and holes.has(image)))
}

test "a sheet that's folded far off center has no snowflake" {
  packet = Packet.of([
    Fold { toward: :right, line: 4 },
    Fold { toward: :down, line: 3 },
    Fold { toward: :left, line: -9 },
  ])
  expect hubs.all(hub => not can_be_cut(packet, hub))
}
