// Numbered puzzles, and the generator that folds their sheets. A puzzle is the same for everyone.
import random
import ./geometry { Direction, Fold, Spot, spot_at }
import ./packet { Packet }

// `room` is the least number of spots at which the folded sheet can be hit.
pub table Level | title: Str | folds: Int | diagonals: Int | room: Int | par: Int {
  note          | "Note"     | 2          | 0              | 36        | 3
  letter        | "Letter"   | 3          | 1              | 24        | 4
  parcel        | "Parcel"   | 4          | 2              | 18        | 5
  riddle        | "Riddle"   | 5          | 2              | 16        | 6
}

pub const last_number = 9999

pub type Number = Int where 1 <= it <= last_number

pub data Puzzle { level: Level, number: Number }

pub fn Puzzle.title(self) -> Text { "{@level.title} no. {@number}" }

// The puzzle's name in a link, such as "letter-12".
pub fn Puzzle.code(self) -> Text { "{@level.name}-{@number}" }

pub fn Puzzle.from_code(code: Str) -> Puzzle? {
  (name, some(digits)) = code.cut('-') else return none
  Puzzle { level: try Level.from_name(name), number: try Number.of(try digits.to_int()) }
}

pub fn Puzzle.next(self) -> Puzzle { Puzzle { level: @level, number: @number % last_number + 1 } }

// One of these can always be hit, so that the first punch needn't be blind luck.
pub const under_the_seal: List<Spot> = [spot_at(5, 5), spot_at(6, 5), spot_at(5, 6), spot_at(6, 6)]

// Folds sheets at random until one makes a fair puzzle. No fold is idle, since a Packet can't hold
// one that moves no paper.
pub fn Puzzle.secret(self) -> Packet {
  claim result.folds.size == @level.folds
  claim under_the_seal.any(spot => not result.holes(spot).is_empty())

  var rng = random.stream(@number, Int(@level))
  loop {
    packet = fold_at_random(@level, edit rng)
    if is_fair(packet, @level) { return packet }
  }
}

fn is_fair(packet: Packet, level: Level) -> Bool {
  packet.folds.size == level.folds
    and under_the_seal.any(spot => not packet.holes(spot).is_empty())
    and packet.footprint().count(spot => not packet.is_crease(spot)) >= level.room
}

// The sheet has fewer folds than the level asks for if it runs out of good ones.
fn fold_at_random(level: Level, edit rng: random.Rng) -> Packet {
  var plan = List.filled_by(level.folds, i => i < level.diagonals)
  rng.shuffle(edit plan)

  var packet = Packet.flat()
  for is_diagonal in plan {
    directions = Direction.all.filter(toward => toward.is_diagonal() == is_diagonal)
    folds = directions.flat_map(toward => packet.possible_folds(toward))
    footprint = Set.of(packet.footprint())
    picked = rng.weighted(folds.map(fold => appeal(fold, footprint))) else break
    packet.fold(folds[picked])
  }

  packet
}

// A fold that doubles more of the paper leaves more mirrored pairs to find, and makes a better
// snowflake. One that doubles very little could only be found by luck.
fn appeal(fold: Fold, footprint: Set<Spot>) -> F64 {
  var doubled = 0
  for spot in footprint {
    if fold.moves(spot) and Spot.of(fold.mirror(spot)) is some(image) and footprint.has(image) {
      doubled += 1
    }
  }

  if doubled * 7 < footprint.size { 0.0 } else { F64(doubled * doubled) }
}
