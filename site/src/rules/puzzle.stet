// Numbered puzzles, and the generator that folds their sheets. A puzzle is the same for everyone.
import random
import ./cutting { Cut }
import ./geometry { Direction, Fold, Point, Spot, folds_toward, spot_at }
import ./packet { Packet }
import ./request_model { make_a_plain_snowflake }
import ./snowflake

pub table Level | title: Str | folds: Int | par: Int {
  note          | "Note"     | 2          | 3
  letter        | "Letter"   | 3          | 4
  parcel        | "Parcel"   | 4          | 5
  riddle        | "Riddle"   | 5          | 6
}

// Par is one more than the number of folds.
claim every level: Level { level.par == level.folds + 1 }

pub const last_number = 9999

pub type Number = Int where 1 <= it <= last_number

pub data Puzzle { level: Level, number: Number }

pub fn Puzzle.title(self) -> Text { "{@level.title} no. {@number}" }

// The puzzle's name in a link, such as "letter-12".
pub fn Puzzle.code(self) -> Text { "{@level.name}-{@number}" }

pub fn Puzzle.from_code(code: Str) -> Puzzle? {
  (name, some(digits)) = code.cut('-') else return none
  Puzzle { level: try Level.from_name(name), number: try Number.of(try digits.to_int()) }
}

pub fn Puzzle.next(self) -> Puzzle { Puzzle { level: @level, number: @number % last_number + 1 } }

pub fn Puzzle.previous(self) -> Puzzle { Puzzle { level: @level, number: max(@number - 1, 1) } }

// One of these can always be hit, so that the first punch needn't be blind luck.
pub const under_the_seal: List<Spot> = [spot_at(5, 5), spot_at(6, 5), spot_at(5, 6), spot_at(6, 6)]

// A puzzle's folded sheet, and the cuts of the plain snowflake that showed it to be fair.
pub data Secret { sheet: Packet, plain_cuts: List<Cut> }

// Folds sheets at random until one makes a fair puzzle. No fold is idle, since a Packet can't hold
// one that moves no paper.
pub fn Puzzle.secret(self) -> Secret {
  claim result.sheet.folds.size == @level.folds
  claim under_the_seal.any(spot => not result.sheet.holes(spot).is_empty())
  claim make_a_plain_snowflake(result.sheet, result.plain_cuts)

  var rng = random.stream(Int(@level), @number)
  loop {
    hub = snowflake.hubs[rng.below(snowflake.hubs.size)]
    sheet = fold_at_random(@level, hub, edit rng)
    if is_fair(sheet, @level) and snowflake.plain_cuts(sheet, hub) is some(plain_cuts) {
      return Secret { sheet, plain_cuts }
    }
  }
}

fn is_fair(packet: Packet, level: Level) -> Bool {
  packet.folds.size == level.folds and under_the_seal.any(spot => not packet.holes(spot).is_empty())
}

// Two or three of the creases run through the hub, where the middle of the snowflake will be. The
// sheet has fewer folds than the level asks for if it runs out of good ones.
fn fold_at_random(level: Level, hub: Point, edit rng: random.Rng) -> Packet {
  spokes = if level.folds <= 3 { 2 } else { rng.between(2, 3) }
  var plan = List.filled_by(level.folds, i => i < spokes)
  rng.shuffle(edit plan)

  var packet = Packet.flat()
  for is_spoke in plan {
    var folds = Direction.all.flat_map(toward => folds_toward(toward))
    folds.retain(fold => (fold.offset(hub) == 0) == is_spoke)
    rng.shuffle(edit folds)
    footprint = Set.of(packet.footprint())
    fold =
      folds.first_where(each => leaves_clues(each, footprint) and packet.can_fold(each)) else break
    packet.fold(fold)
  }

  packet
}

const fewest_clues = 3

// A fold that moves no paper is skipped, and so is one that doubles too few spots to be found.
fn leaves_clues(fold: Fold, footprint: Set<Spot>) -> Bool {
  var doubled = 0
  for spot in footprint {
    if fold.moves(spot) and Spot.of(fold.mirror(spot)) is some(image) and footprint.has(image) {
      doubled += 1
    }
  }

  doubled >= fewest_clues
}
