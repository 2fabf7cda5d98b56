import ./geometry { Direction, Fold, Point, Spot, all_spots, spot_name }
import ./packet { Packet }

pub fn spot(name: Str) -> Spot {
  all_spots().first_where(each => spot_name(each) == name) else panic("no such spot")
}

pub fn names(spots: [Point]) -> Text { spots.map(each => spot_name(each)).join(" ") }

pub fn as_folds(pairs: [(Direction, Int)]) -> List<Fold> {
  pairs.map(((toward, line)) => Fold { toward, line })
}

// These are accepted on Riddle 7736, though its own sheet has only five.
pub const six_folds_for_7736 =
  as_folds([(:up, -11), (:down, 5), (:right, 1), (:up_right, -5), (:down_right, 12), (:left, -7)])

// One of these folds, if there are any, for a generated number.
pub fn pick(folds: [Fold], index: u8) -> Fold? {
  if folds.is_empty() { none } else { folds[Int(index) % folds.size] }
}

// Most random folds can't be made, so tests draw these and pick among the ones that can.
pub data Choice { toward: Direction, index: u8 }

pub fn chosen(choice: Choice, packet: Packet) -> Fold? {
  pick(packet.possible_folds(choice.toward), choice.index)
}

pub fn folded(choices: [Choice]) -> Packet {
  var packet = Packet.flat()
  for choice in choices {
    if chosen(choice, packet) is some(fold) { packet.fold(fold) }
  }

  packet
}
