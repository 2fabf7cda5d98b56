import ./geometry { Fold }
import ./helpers { names, spot }

const in_half = Fold { toward: :right, line: 6 }
const hem = Fold { toward: :down, line: 2 }

test "hits and misses cost one each, and a spot is paid for once" {
  var envelope = Envelope.sealed(Packet.of([in_half]))
  expect envelope.punch(spot("H1")) == :made
  expect envelope.punch(spot("A1")) == :made
  expect envelope.punch(spot("H1")) == :repeated
  expect envelope.punches.map(punch => names(punch.holes)) == ["E1 H1", ""]
  expect envelope.cost() == 2
}

test "a punch on a crease is refused for nothing, and remembered once" {
  var envelope = Envelope.sealed(Packet.of([Fold { toward: :down_left, line: 0 }]))
  expect envelope.punch(spot("C3")) == :on_crease
  expect envelope.punch(spot("C3")) == :on_crease
  expect envelope.cost() == 0 and envelope.punches.is_empty()
  expect names(envelope.creases) == "C3"
}

test "the same folds in another order are accepted" {
  var envelope = Envelope.sealed(Packet.of([in_half, hem]))
  expect envelope.check(Packet.of([hem, in_half])) == :accepted
  expect envelope.cost() == 0
}

test "a wrong guess costs two and is shown a punch, after which it's turned away for nothing" {
  var envelope = Envelope.sealed(Packet.of([in_half, hem]))
  _ = envelope.punch(spot("H9"))
  expect envelope.check(Packet.of([in_half])) == :disproved
  expect names(envelope.punches[1].holes) == "F2 G2 F3 G3"
  expect envelope.check(Packet.of([in_half])) == :contradicted(1)
  expect envelope.cost() == 3
}
