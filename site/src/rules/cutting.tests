import ./geometry { Fold, spot_name }
import ./helpers { names, spot }

fn holes(folds: [Fold], name: Str, die: Die) -> Text {
  found = opened(Packet.of(folds), [Cut { spot: spot(name), die }])
  found.map(hole => "{spot_name(hole.spot)} {hole.die.name}").join(", ")
}

const in_half = Fold { toward: :right, line: 6 }
const corner_to_corner = Fold { toward: :down_left, line: 0 }

test "a straight fold mirrors a slanted petal, and leaves a straight one" {
  expect holes([in_half], "G1", :rising) == "F1 falling, G1 rising"
  expect holes([in_half], "G1", :level) == "F1 level, G1 level"
}

test "a diagonal fold turns a straight petal, and leaves a slanted one" {
  expect holes([corner_to_corner], "A2", :level) == "B1 upright, A2 level"
  expect holes([corner_to_corner], "A2", :rising) == "B1 rising, A2 rising"
}

test "only the folds that moved a layer mirror its hole" {
  expect holes([corner_to_corner, Fold { toward: :up, line: -6 }], "A2", :upright)
    == "B1 level, K1 level, A2 upright, A11 upright"
}

test "a hole that's missing, extra or the wrong shape is a mistake" {
  wanted = ["A1", "B1", "C1"].map(name => Cut { spot: spot(name), die: :star })
  made = [wanted[0], Cut { ..wanted[1], die: :round }, Cut { spot: spot("D1"), die: :star }]
  expect names(mistakes(made, wanted)) == "B1 C1 D1"
}
