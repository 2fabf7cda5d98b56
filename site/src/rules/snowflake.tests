import ./geometry { spot_name }
import ./puzzle { Level, Puzzle }

// A quarter turn about the hub. The designer works with mirrors, so this shares none of its code.
fn turned(hub: Point, hole: Cut) -> Cut? {
  spot = try Spot.of(Point { x: hub.x - (hole.spot.y - hub.y), y: hub.y + (hole.spot.x - hub.x) })
  die: Die = match hole.die {
    :upright => :level
    :level => :upright
    :rising => :falling
    :falling => :rising
    else => hole.die
  }

  Cut { spot, die }
}

test "every puzzle asks for a full, symmetrical snowflake that takes few cuts" {
  set_time_limit(120s)
  level = each(Level.note, Level.letter, Level.parcel, Level.riddle)
  number = each(1..=12)
  packet = Puzzle { level, number }.secret().sheet
  (_, cuts) = sketch(packet, number)
  holes = opened(packet, cuts)
  expect cuts.size <= 11 and 40 <= holes.size <= 56
  expect Set.of(holes.map(hole => hole.spot)).size == holes.size
  expect cuts.all(cut => not packet.holes(cut.spot).is_empty())
  expect hubs.any(hub => holes.all(hole => turned(hub, hole) is some(image) and holes.has(image)))
}

test "a sheet that's folded far off center has no snowflake" {
  packet = Packet.of([
    Fold { toward: :right, line: 4 },
    Fold { toward: :down, line: 3 },
    Fold { toward: :left, line: -9 },
  ])
  expect hubs.all(hub => plain_cuts(packet, hub) is none)
}

// Saved cuts only finish a game for as long as its request stays the same.
fn cuts_for(level: Level, number: Int) -> Text {
  secret = Puzzle { level, number }.secret()
  cuts = design(secret.sheet, number, secret.plain_cuts)
  cuts.map(cut => "{spot_name(cut.spot)} {cut.die.name}").join(", ")
}

test cuts_for {
  :note, 2   => "F7 rising, G6 rising, F6 rising, G7 rising, F5 upright, H7 level, H5 diamond, F4 level, I7 upright, J7 upright, F3 level"
  :letter, 2 => "F6 rising, G6 rising, F5 rising, F4 upright, H6 level, G5 rising, I6 level, F3 upright, J6 diamond, F2 diamond, H4 diamond"
  :parcel, 1 => "G5 falling, G6 rising, I5 falling, I6 rising, H5 level, H6 level, J5 falling, J6 rising, H7 falling, H4 rising"
  :riddle, 1 => "F6 round, F7 round, D6 level, D7 level, E6 level, E7 level, C7 round, C6 round, D8 rising, D5 falling"
}
