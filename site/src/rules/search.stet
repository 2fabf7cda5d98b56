// Finds how to go on from the player's folds to accepted ones.
//
// Five folds can be made in hundreds of millions of ways. But the envelope says where each cell has
// to end up, which rules out nearly every fold at a glance. spoiling.stet says how.
import ./geometry { Direction, Fold, Line, Point, Spot, all_spots, cells, side }
import ./hint_model {
  can_finish, gets_hole, is_accepted, is_good_advice, is_longest_start, is_on_track, leads_on,
  wins_tie,
}
import ./hint_proofs { accepted_is_the_same_holes, more_folds_do_no_harm, own_folds_finish }
import ./model { is_possible, landing, past_crease, position }
import ./packet { Packet }
import ./spoiling { spoiled_for_good }

part search_proofs

// The start of the player's folds to keep, and the fold to make next. There's none to make if the
// kept ones would be accepted.
pub data FoldHint { kept: List<Fold>, next: Fold? }

// The folds of a sheet that has followed this hint.
pub fn FoldHint.folds(self) -> List<Fold> {
  if @next is some(fold) { @kept + [fold] } else { @kept }
}

// `given` has earlier hints, which needn't be searched for again.
pub fn fold_hint(sheet: Packet, guess: Packet, given: [FoldHint] = []) -> FoldHint {
  proved require every hint in given { is_good_advice(sheet.folds, hint.kept, hint.next) }
  claim is_longest_start(sheet.folds, guess.folds, result.kept)
  claim is_good_advice(sheet.folds, result.kept, result.next)
  claim terminates
  claim never panics except ["deep recursion"]

  search = Search(sheet)
  for count in reverse 0..=guess.folds.size {
    invariant every longer in count + 1..=guess.folds.size {
      not is_on_track(sheet.folds, guess.folds[..longer])
    }

    if given.first_where(hint => hint.kept == guess.folds[..count]) is some(hint) { return hint }
    start = Packet.of(guess.folds[..count])
    if search.is_spoiled(start) { continue }
    if search.accepts(start) { return FoldHint { kept: start.folds, next: none } }
    for more in 1..=sheet.folds.size - count {
      invariant not can_finish(sheet.folds, start.folds, more - 1)

      if search.first_step(start, more) is some(next) {
        proof more_folds_do_no_harm(sheet.folds, start.folds, more, sheet.folds.size - count)
        return FoldHint { kept: start.folds, next }
      }
    }
  }

  proof own_folds_finish(sheet, 0)
  panic("the envelope's own folds weren't found")
}

fn index_of(spot: Spot) -> Int { spot.y / 2 * cells + spot.x / 2 }

// `goals` has, for each spot of the flat sheet, the punch that makes a hole there. A spot that lies
// on a crease in the envelope has none.
type Search { sheet: Packet, goals: List<Spot?>, candidates: List<Fold> }
  claim are_all_in_order(@candidates)
  claim @goals.size == cells * cells
  claim every home: Spot { is_goal(@sheet.folds, home, @goals[index_of(home)]) }

spec fn is_goal(secret: [Fold], home: Spot, goal: Spot?) -> Bool {
  every spot: Spot { gets_hole(secret, spot, home) == (goal == spot) }
}

fn Search.new(sheet: Packet) -> Search {
  claim identical(result.sheet, sheet)

  goals = all_spots().map(home => {
    place = sheet.place_of(home)
    if sheet.is_crease(place) { none } else { some(place) }
  })

  Search { sheet, goals, candidates: candidates() }
}

fn Search.goal_of(self, home: Spot) -> Spot? { @goals[index_of(home)] }

fn Search.accepts(self, packet: Packet) -> Bool {
  claim result == is_accepted(@sheet.folds, packet.folds)

  proof accepted_is_the_same_holes(@sheet, packet)

  // The first test is only for speed.
  packet.cells.all(cell => (@goal_of(cell.home) else cell.place) == cell.place)
    and @sheet.differences(packet).is_empty()
}

// Whether there are spots of the square on both sides of the crease.
fn crosses_the_square(fold: Fold) -> Bool {
  behind = Point {
    x: if fold.toward.dx > 0 { 1 } else { side - 1 },
    y: if fold.toward.dy > 0 { 1 } else { side - 1 },
  }

  ahead = Point { x: side - behind.x, y: side - behind.y }
  fold.offset(behind) < 0 < fold.offset(ahead)
}

// Those folds, by the arrows' order and then from the smallest flap.
fn candidates() -> List<Fold> {
  claim are_all_in_order(result)

  lines = 2 * side + 1
  folds = List.filled_by(Direction.all.size * lines, i => Fold {
    toward: Direction.all[i / lines],
    line: i % lines - side,
  })

  prove every fold: Fold { folds[Int(fold.toward) * lines + fold.line + side] == fold }
  folds.filter(fold => crosses_the_square(fold))
}

spec fn are_all_in_order(folds: [Fold]) -> Bool {
  (every fold: Fold {
    if crosses_the_square(fold) { folds.has(fold) }
  })
    and (every i in 0..folds.size {
      every j in 0..i { wins_tie(folds[j], folds[i]) }
    })
}

// The first fold with which this packet can be accepted after at most `more`, counting that one.
fn Search.first_step(self, packet: Packet, more: Int) -> Fold? {
  spec secret = @sheet.folds
  spec folds = packet.folds
  proved require more >= 1
  claim if result is some(next) { leads_on(secret, folds, next, more) }
  claim every other: Fold {
    if leads_on(secret, folds, other, more) { result is some(next) and not wins_tie(other, next) }
  }

  decreases more

  prove every fold: Fold {
    if is_possible(folds, fold) { crosses_the_square(fold) }
  }

  layout = @lay_out(packet)
  for i, fold in @candidates {
    invariant every earlier in @candidates[..i] { not leads_on(secret, folds, earlier, more) }

    proof skipping_is_safe(secret, folds, layout, fold, more)
    if more <= 2 and layout.needs_two_after(fold) { continue }
    if layout.would_be_spoiled_by(fold) { continue }
    var next = packet
    if not next.fold(fold) { continue }
    if @accepts(next) or (more > 1 and @first_step(next, more - 1) is not none) { return fold }
  }

  none
}

// A cell of the practice sheet: where it lies, and where it has to end up.
data Errand { home: Spot, place: Spot, goal: Spot? }

// One cell from each spot that has paper, both by its spot and in a list.
type Layout { by_spot: List<Errand?>, errands: List<Errand> }
  claim @by_spot.size == cells * cells

spec fn Errand.is_true(self, secret: [Fold], folds: [Fold]) -> Bool {
  position(@place) == landing(folds, @home) and is_goal(secret, @home, @goal)
}

spec fn Layout.is_true(self, secret: [Fold], folds: [Fold]) -> Bool {
  (every errand in @errands { errand.is_true(secret, folds) })
    and (every spot: Spot {
      if @by_spot[index_of(spot)] is some(errand) {
        errand.place == spot and errand.is_true(secret, folds)
      }
    })
}

fn Search.lay_out(self, packet: Packet) -> Layout {
  claim result.is_true(@sheet.folds, packet.folds)

  var by_spot = List<Errand?>.filled(cells * cells, none), errands = List<Errand>()
  for cell in packet.cells {
    if by_spot[index_of(cell.place)] is not none { continue }
    errand = Errand { home: cell.home, place: cell.place, goal: @goal_of(cell.home) }
    by_spot[index_of(cell.place)] = errand
    errands.push(errand)
  }

  Layout { by_spot, errands }
}

// Whether the folds that have been made are spoiled. `first_step` only looks for that in the folds
// that it adds, so from these it would go a long way to find nothing.
fn Search.is_spoiled(self, packet: Packet) -> Bool {
  spec secret = @sheet.folds
  spec more = secret.size - packet.folds.size
  claim if result { not is_on_track(secret, packet.folds) }

  layout = @lay_out(packet)
  for cell in packet.cells {
    goal = @goal_of(cell.home)
    under = layout.by_spot[index_of(cell.place)] else continue
    proof if goal is some(spot) {
      spoiled_for_good(secret, packet.folds, more, spot, cell.home, under.home)
    }

    proof if under.goal is some(spot) {
      spoiled_for_good(secret, packet.folds, more, spot, under.home, cell.home)
    }

    if (cell.is_creased and goal is not none) or under.goal != goal { return true }
  }

  false
}

// Whether this fold would spoil a sheet that isn't spoiled yet.
fn Layout.would_be_spoiled_by(self, fold: Fold) -> Bool {
  @errands.any(errand => @would_spoil(errand, fold))
}

// Whether it would crease this cell, carry it off the square, or lay it on one with another goal.
fn Layout.would_spoil(self, errand: Errand, fold: Fold) -> Bool {
  offset = fold.offset(errand.place)
  if offset >= 0 { return offset == 0 and errand.goal is not none }
  image = Spot.of(fold.mirror(errand.place)) else return true
  @by_spot[index_of(image)] is some(under) and under.goal != errand.goal
}

// Whether it would take at least two more folds after this one. If one will do, then any cell
// that's out of place shows which.
fn Layout.needs_two_after(self, fold: Fold) -> Bool {
  claim if result {
    @errands.any(errand => errand.goal is some(goal) and fold.carry(errand.place) != goal)
      and (every last: Fold {
        @errands.any(
          errand => errand.goal is some(goal) and last.carry(fold.carry(errand.place)) != goal
        )
      })
  }

  for stray in @errands {
    goal = stray.goal else continue
    place = fold.carry(stray.place)
    if place == goal { continue }
    last = fold_between(place, goal) else return true
    return @errands.any(
      errand => errand.goal is some(wanted) and last.carry(fold.carry(errand.place)) != wanted
    )
  }

  false
}

// The only fold that could carry `from` to `to`.
fn fold_between(from: Point, to: Point) -> Fold? {
  claim every fold: Fold {
    if from != to and fold.carry(from) == to { result == fold }
  }

  (across, down) = (to.x - from.x, to.y - from.y)
  if across != 0 and down != 0 and across.abs() != down.abs() { return none }
  toward =
    try Direction.all.first_where(each => each.dx == across.sign() and each.dy == down.sign())
  Fold { toward, line: try Line.of((toward.reach(from) + toward.reach(to)) / 4) }
}
