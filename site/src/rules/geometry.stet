// Points on the table, and what one fold does to them.
//
// The sheet is a grid of cells, with a spot to punch in the middle of each. Lengths are in half
// cells, so that spots, creases and corners all have whole coordinates and nothing is ever rounded.
// x grows to the right, and y grows downward.

pub const cells = 12
pub const side = 2 * cells

pub data Point { x: Int, y: Int }

// Whether this is the middle of one of the sheet's cells.
pub fn Point.is_spot(self) -> Bool {
  0 < @x < side and 0 < @y < side and @x % 2 == 1 and @y % 2 == 1
}

pub type Spot = Point where it.is_spot(), "isn't a spot on the sheet"

pub fn spot_at(column: Int, row: Int) -> Spot {
  require 0 <= column < cells and 0 <= row < cells

  Point { x: 2 * column + 1, y: 2 * row + 1 }
}

// Row by row, with no spot twice.
pub spec fn is_in_reading_order(spots: [Spot]) -> Bool {
  every i in 0..spots.size {
    every j in 0..i { comes_before(spots[j], spots[i]) }
  }
}

pub spec fn comes_before(a: Spot, b: Spot) -> Bool { a.y < b.y or (a.y == b.y and a.x < b.x) }

pub fn all_spots() -> List<Spot> {
  claim every spot: Spot { result.has(spot) }
  claim is_in_reading_order(result)

  spots = List.filled_by(cells * cells, i => spot_at(i % cells, i / cells))
  prove every spot: Spot { spots[spot.y / 2 * cells + spot.x / 2] == spot }
  spots
}

pub fn column_name(column: Int) -> Text { "{Char(u8(65 + column))}" }

// A spot's name, such as "C4".
pub fn spot_name(spot: Spot) -> Text { "{column_name(spot.x / 2)}{spot.y / 2 + 1}" }

// The way that a flap travels.
pub table Direction | dx: Int | dy: Int | label: Str {
  left              | -1      | 0       | "left"
  up                | 0       | -1      | "up"
  down              | 0       | 1       | "down"
  right             | 1       | 0       | "right"
  up_left           | -1      | -1      | "up and left"
  up_right          | 1       | -1      | "up and right"
  down_left         | -1      | 1       | "down and left"
  down_right        | 1       | 1       | "down and right"
}

pub fn Direction.is_diagonal(self) -> Bool { @dx != 0 and @dy != 0 }

// How far a point is in this direction.
pub fn Direction.reach(self, point: Point) -> Int { @dx * point.x + @dy * point.y }

// Creases follow the lines of the grid, or the diagonals of its cells.
pub type Line = Int where -side <= it <= side

// The crease is where `toward.reach` is twice `line`, and the paper behind it is turned over.
pub data Fold { toward: Direction, line: Line }

// This is negative on the flap, zero on the crease, and positive where the paper lies still.
pub fn Fold.offset(self, point: Point) -> Int { @toward.reach(point) - 2 * @line }

pub fn Fold.moves(self, point: Point) -> Bool { @offset(point) < 0 }

pub fn Fold.mirror(self, point: Point) -> Point {
  steps = if @toward.is_diagonal() { -@offset(point) } else { -2 * @offset(point) }
  Point { x: point.x + steps * @toward.dx, y: point.y + steps * @toward.dy }
}

// Where the paper at a point is once the fold has been made.
pub fn Fold.carry(self, point: Point) -> Point {
  if @moves(point) { @mirror(point) } else { point }
}

pub fn folds_toward(toward: Direction) -> List<Fold> {
  List.filled_by(2 * side + 1, i => Fold { toward, line: i - side })
}

// Where the crease meets the edge of the sheet's square. It has to cross that square.
pub fn Fold.ends(self) -> (Point, Point) {
  border = List
    .filled_by(side + 1, at => at)
    .flat_map(at => [(at, 0), (at, side), (0, at), (side, at)].map(((x, y)) => Point { x, y }))
  met = border.filter(point => @offset(point) == 0).sorted_by(point => (point.x, point.y))
  (met[0], met[met.size - 1])
}
