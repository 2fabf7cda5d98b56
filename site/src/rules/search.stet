// Finds how to go on from the player's folds to accepted ones.
//
// Five folds can be made in hundreds of millions of ways. But the envelope says where each cell has
// to end up, which rules out nearly every fold at a glance.
import ./geometry { Direction, Fold, Line, Point, Spot, all_spots, cells, folds_toward }
import ./packet { Packet }

// The start of the player's folds to keep, and the fold to make next. There's none to make if the
// kept ones would be accepted.
pub data FoldHint { kept: List<Fold>, next: Fold? }

// The folds of a sheet that has followed this hint.
pub fn FoldHint.folds(self) -> List<Fold> {
  if @next is some(fold) { @kept + [fold] } else { @kept }
}

pub fn fold_hint(sheet: Packet, guess: Packet) -> FoldHint {
  search = Search(sheet)
  for count in reverse 0..=guess.folds.size {
    start = Packet.of(guess.folds[..count])
    if search.accepts(start) { return FoldHint { kept: start.folds, next: none } }
    for more in 1..=sheet.folds.size - count {
      if search.first_step(start, more) is some(next) {
        return FoldHint { kept: start.folds, next }
      }
    }
  }

  panic("the envelope's own folds weren't found")
}

fn index_of(spot: Spot) -> Int { spot.y / 2 * cells + spot.x / 2 }

// `goals` has, for each spot of the flat sheet, the punch that makes a hole there. A spot that lies
// on a crease in the envelope has none.
type Search { sheet: Packet, goals: List<Spot?> }

fn Search.new(sheet: Packet) -> Search {
  goals = all_spots().map(home => {
    place = sheet.place_of(home)
    if sheet.is_crease(place) { none } else { some(place) }
  })

  Search { sheet, goals }
}

fn Search.goal_of(self, home: Spot) -> Spot? { @goals[index_of(home)] }

fn Search.accepts(self, packet: Packet) -> Bool {
  // The first test is only for speed.
  packet.cells.all(cell => (@goal_of(cell.home) else cell.place) == cell.place)
    and @sheet.differences(packet).is_empty()
}

// The folds whose creases cross the square, by the arrows' order and then from the smallest flap.
const candidates: List<Fold> = Direction.all
  .flat_map(toward => folds_toward(toward))
  .filter(
    fold => all_spots().any(spot => fold.offset(spot) < 0)
      and all_spots().any(spot => fold.offset(spot) > 0)
  )

// The first fold with which this packet can be accepted after at most `more`, counting that one.
fn Search.first_step(self, packet: Packet, more: Int) -> Fold? {
  layout = @lay_out(packet)
  for fold in candidates {
    if more <= 2 and layout.needs_two_after(fold) { continue }
    if layout.is_spoiled_by(fold) { continue }
    var next = packet
    if not next.fold(fold) { continue }
    if @accepts(next) or (more > 1 and @first_step(next, more - 1) is not none) { return fold }
  }

  none
}

// A cell of the practice sheet: where it lies, and where it has to end up.
data Errand { place: Spot, goal: Spot? }

// One cell from each spot that has paper, both by its spot and in a list.
data Layout { by_spot: List<Errand?>, errands: List<Errand> }

fn Search.lay_out(self, packet: Packet) -> Layout {
  var by_spot = List<Errand?>.filled(cells * cells, none), errands = List<Errand>()
  for cell in packet.cells {
    if by_spot[index_of(cell.place)] is not none { continue }
    errand = Errand { place: cell.place, goal: @goal_of(cell.home) }
    by_spot[index_of(cell.place)] = errand
    errands.push(errand)
  }

  Layout { by_spot, errands }
}

// No later fold can part two cells that have met, or take away a crease.
fn Layout.is_spoiled_by(self, fold: Fold) -> Bool {
  @errands.any(errand => {
    offset = fold.offset(errand.place)
    if offset >= 0 { return offset == 0 and errand.goal is not none }
    image = Spot.of(fold.mirror(errand.place)) else return true
    @by_spot[index_of(image)] is some(under) and under.goal != errand.goal
  })
}

// Whether it would take at least two more folds after this one. If one will do, then any cell
// that's out of place shows which.
fn Layout.needs_two_after(self, fold: Fold) -> Bool {
  for stray in @errands {
    goal = stray.goal else continue
    place = fold.carry(stray.place)
    if place == goal { continue }
    last = fold_between(place, goal) else return true
    return @errands.any(
      errand => errand.goal is some(wanted) and last.carry(fold.carry(errand.place)) != wanted
    )
  }

  false
}

// The only fold that could carry `from` to `to`.
fn fold_between(from: Point, to: Point) -> Fold? {
  (across, down) = (to.x - from.x, to.y - from.y)
  if across != 0 and down != 0 and across.abs() != down.abs() { return none }
  toward =
    try Direction.all.first_where(each => each.dx == across.sign() and each.dy == down.sign())
  Fold { toward, line: try Line.of((toward.reach(from) + toward.reach(to)) / 4) }
}
