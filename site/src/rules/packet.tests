import ./geometry { Point }
import ./helpers { Choice, folded, names, spot }

fn holes(folds: [Fold], name: Str) -> Text { names(Packet.of(folds).holes(spot(name))) }

const in_half = Fold { toward: :right, line: 6 }
const corner_to_corner = Fold { toward: :down_left, line: 0 }

test "a punch in a flat sheet makes one hole" { expect holes([], "C4") == "C4" }

test "a punch goes through every layer, and a miss through none" {
  quartered = [in_half, Fold { toward: :down, line: 6 }]
  expect holes(quartered, "H9") == "E4 H4 E9 H9"
  expect holes(quartered, "E9") == ""
}

test "a short flap covers only part of the sheet" {
  hem = [Fold { toward: :right, line: 2 }]
  expect holes(hem, "D1") == "A1 D1"
  expect holes(hem, "E1") == "E1"
}

test "a crease is carried along by later folds" {
  packet = Packet.of([corner_to_corner, Fold { toward: :up, line: -6 }])
  expect packet.is_crease(spot("B2")) and packet.is_crease(spot("K2"))
  expect not packet.is_crease(spot("K11")) and not packet.is_crease(spot("C2"))
  expect packet.holes(spot("K2")).is_empty()
}

test "a fold is refused if it moves no paper, moves it all, or leaves the square" {
  packet = Packet.of([in_half])
  expect not packet.can_fold(Fold { toward: :right, line: 3 })
  expect not packet.can_fold(Fold { toward: :left, line: -6 })
  expect not packet.can_fold(Fold { toward: :right, line: 10 })
  expect packet.possible_folds(:right).map(fold => fold.line) == [7, 8, 9]
}

// This opens the sheet one fold at a time, as a person would, where Packet follows it forward.
fn holes_by_unfolding(folds: [Fold], punched: Point) -> List<Point> {
  var found: List<Point> = [punched]
  for fold in reverse folds {
    still = found.filter(point => not fold.moves(point))
    found = still + still.map(point => fold.mirror(point))
  }

  found.filter(point => point.is_spot()).sorted_by(point => (point.y, point.x))
}

test "the holes are where unfolding would put them" (choices: [Choice; 5]) {
  packet = folded(choices)
  for punched in all_spots() {
    if packet.is_crease(punched) { continue }
    expect names(packet.holes(punched)) == names(holes_by_unfolding(packet.folds, punched))
  }
}

test "folds that give the same holes in another order have no differences" {
  downward = Fold { toward: :down, line: 4 }
  expect Packet.of([in_half, downward]).differences(Packet.of([downward, in_half])).is_empty()
}

test "the same crease folded the other way is different everywhere" {
  other_way = Packet.of([Fold { toward: :left, line: -6 }])
  expect Packet.of([in_half]).differences(other_way).size == 144
}

test "a forgotten corner is different only there, and not on its crease" {
  dog_eared = Packet.of([Fold { toward: :down_right, line: 2 }])
  expect names(dog_eared.differences(Packet.flat())) == "A1 B2"
}
