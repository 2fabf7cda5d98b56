// A folded sheet, and what a punch does to it. The sheet in the envelope and the practice sheet are
// both Packets.
import ./geometry {
  Direction, Fold, Spot, all_spots, comes_before, folds_toward, is_in_reading_order,
}
import ./model { are_possible, has_crease_at, is_creased, is_possible, landing, position }

// One cell of the sheet, followed through the folds.
pub data Cell { home: Spot, place: Spot, is_creased: Bool }

pub type Packet { pub readonly folds: List<Fold>, pub readonly cells: List<Cell> }
  // Each cell of the sheet is here just once, in reading order.
  claim every home: Spot { @cells.any(cell => cell.home == home) }
  claim every i in 0..@cells.size {
    every j in 0..i { comes_before(@cells[j].home, @cells[i].home) }
  }
  claim every cell in @cells {
    position(cell.place) == landing(@folds, cell.home)
      and cell.is_creased == is_creased(@folds, cell.home)
  }
  claim are_possible(@folds)

pub fn Packet.flat() -> Packet {
  claim result.folds.is_empty()

  cells = all_spots().map(home => Cell { home, place: home, is_creased: false })
  Packet { folds: [], cells }
}

pub fn Packet.can_fold(self, fold: Fold) -> Bool {
  claim result == is_possible(@folds, fold)

  @cells.any(cell => fold.offset(cell.place) < 0)
    and @cells.any(cell => fold.offset(cell.place) > 0)
    and @cells.all(cell => fold.carry(cell.place).is_spot())
}

// Returns false, and does nothing, if the fold can't be made.
pub fn Packet.fold(edit self, fold: Fold) -> ignorable Bool {
  claim result == old @can_fold(fold)
  claim if result { @folds == old @folds + [fold] } else { identical(self, old self) }

  if not @can_fold(fold) { return false }
  @cells = @cells.map(cell => Cell {
    home: cell.home,
    place: fold.carry(cell.place),
    is_creased: cell.is_creased or fold.offset(cell.place) == 0,
  })

  @folds.push(fold)
  true
}

// Makes each of these folds that can be made, in order.
pub fn Packet.of(folds: [Fold]) -> Packet {
  claim if are_possible(folds) { result.folds == folds }

  var packet = Packet.flat()
  for fold in folds { packet.fold(fold) }
  packet
}

// The folds that can be made in one direction, from the smallest flap to the largest.
pub fn Packet.possible_folds(self, toward: Direction) -> List<Fold> {
  folds_toward(toward).filter(fold => @can_fold(fold))
}

// The spots that have paper under them.
pub fn Packet.footprint(self) -> List<Spot> {
  covered = Set.of(@cells.map(cell => cell.place))
  all_spots().filter(spot => covered.has(spot))
}

// Where a spot of the flat sheet lies now.
pub fn Packet.place_of(self, home: Spot) -> Spot {
  @cells.first_where(cell => cell.home == home)?.place else panic("a cell is missing")
}

pub fn Packet.is_crease(self, spot: Spot) -> Bool {
  claim result == has_crease_at(@folds, spot)

  @cells.any(cell => cell.place == spot and cell.is_creased)
}

// Where the holes of a punch are on the opened sheet, in reading order. A punch on a crease makes
// none.
pub fn Packet.holes(self, spot: Spot) -> List<Spot> {
  claim every home: Spot {
    result.has(home)
      == (landing(@folds, home) == position(spot) and not has_crease_at(@folds, spot))
  }

  claim is_in_reading_order(result)

  if @is_crease(spot) { return [] }
  @cells.filter(cell => cell.place == spot).map(cell => cell.home)
}

// Two sheets that get the same holes list them alike, so the list says nothing about the layers.
pub proof fn same_holes_are_listed_alike(a: Packet, b: Packet, spot: Spot) {
  require every home: Spot { a.holes(spot).has(home) == b.holes(spot).has(home) }
  claim a.holes(spot) == b.holes(spot)

  same_members_sorted(a.holes(spot), b.holes(spot), (first, second) => comes_before(first, second))
}

// Whether a punch at `spot` makes just these holes.
pub fn Packet.makes(self, spot: Spot, holes: [Spot]) -> Bool {
  claim result == (every home: Spot { @holes(spot).has(home) == holes.has(home) })

  made = @holes(spot)
  made.all(hole => holes.has(hole)) and holes.all(hole => made.has(hole))
}

// Whether `guess` gives the same holes as `secret` at every spot where `secret` may be punched.
pub spec fn gives_same_holes(secret: Packet, guess: Packet) -> Bool {
  every spot: Spot {
    secret.is_crease(spot)
      or (every home: Spot { guess.holes(spot).has(home) == secret.holes(spot).has(home) })
  }
}

// The spots where this packet may be punched, and where `guess` would give other holes.
pub fn Packet.differences(self, guess: Packet) -> List<Spot> {
  claim result.is_empty() == gives_same_holes(self, guess)
  claim every spot in result { not @is_crease(spot) and not guess.makes(spot, @holes(spot)) }

  all_spots().filter(spot => not @is_crease(spot) and not guess.makes(spot, @holes(spot)))
}
