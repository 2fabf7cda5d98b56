import ./geometry { Direction, Point, Spot, all_spots, spot_name }
import ./packet { Packet }

pub fn spot(name: Str) -> Spot {
  all_spots().first_where(each => spot_name(each) == name) else panic("no such spot")
}

pub fn names(spots: [Point]) -> Text { spots.map(each => spot_name(each)).join(" ") }

// Most random folds can't be made, so tests draw these and pick among the ones that can.
pub data Choice { toward: Direction, index: u8 }

pub fn folded(choices: [Choice]) -> Packet {
  var packet = Packet.flat()
  for choice in choices {
    possible = packet.possible_folds(choice.toward)
    if not possible.is_empty() { packet.fold(possible[Int(choice.index) % possible.size]) }
  }

  packet
}
