// The parts that every board shares. A board's drawing is in the units of geometry.stet.
import ../drawing/pose { Vector }
import ../rules/envelope { Punch }
import ../rules/geometry { Point, Spot, all_spots, cells, column_name, side, spot_at, spot_name }

// The room round the sheet, which has the rulers.
const margin = 1.5
const board_width = F64(side) + 2.0 * margin

// Where on the sheet a Board's pointer is.
pub fn pointed_at(event: PointerEvent) -> Vector {
  scale = board_width / event.width
  Vector { x: event.x * scale - margin, y: event.y * scale - margin }
}

pub view Panel(title: Str, caption: Str, children: view(), ...section) {
  <section class="panel" aria-label={title} ...>
    <hgroup><h2>{title}</h2><p>{caption}</p></hgroup>
    children()
  </section>
}

pub view Board(children: view(), ...div) {<div class="board" ...>children()</div>}

pub view Drawing(label: Str, children: view()) {
  <svg viewBox="{-margin} {-margin} {board_width} {board_width}" role="img" aria-label={label}>
    children()
  </svg>
}

pub view Rulers() {
  <g class="rulers">
    for i in 0..cells {
      <text x={2 * i + 1} y="-0.72">{column_name(i)}</text>
      <text x="-0.75" y={2 * i + 1}>"{i + 1}"</text>
    }
  </g>
}

// The lines between the cells, as a path's data.
pub fn grid_lines() -> Text {
  var path = ""
  for at in 2..side by 2 { path.add("M{at} 0V{side}M0 {at}H{side}") }
  path
}

// Which of style.css's `ink-` classes colors a punch.
pub fn ink(index: Int, punch: Punch) -> Literal {
  if punch.holes.is_empty() { return "ink-miss" }
  inks: [Literal; 8] = ["ink-0", "ink-1", "ink-2", "ink-3", "ink-4", "ink-5", "ink-6", "ink-7"]
  inks[index % inks.size]
}

// A hole, with the number of the punch that made it.
pub view Hole(at: Point, number: Int, ...g) {
  <g class="hole" transform="translate({at.x} {at.y})" data-spot={spot_name(at)} ...>
    <g><circle r="0.68"/><text>"{number}"</text></g>
  </g>
}

// A button over each spot, such as "Punch C4". Tab stops at one of them, and the arrow keys move.
pub view SpotButtons(verb: Literal, on.pick: Spot) {
  var cursor = spot_at(cells / 2 - 1, cells / 2 - 1)

  fn move_cursor(columns: Int, rows: Int) {
    @cursor = Spot.of(Point { x: @cursor.x + 2 * columns, y: @cursor.y + 2 * rows }) else return
    Window.focus("{verb}-{spot_name(@cursor)}")
  }

  <div
    class="spots"
    role="group"
    aria-label="Spots to choose with the arrow keys"
    on.keydown.left.prevent={move_cursor(-1, 0)}
    on.keydown.right.prevent={move_cursor(1, 0)}
    on.keydown.up.prevent={move_cursor(0, -1)}
    on.keydown.down.prevent={move_cursor(0, 1)}
  >
    for i, spot in all_spots() key i {
      name = spot_name(spot)
      <button
        class="plain"
        id="{verb}-{name}"
        aria-label="{verb} {name}"
        data-name={name}
        tabindex={if spot == @cursor { 0 } else { -1 }}
        on.click={
          @cursor = spot
          on.pick(spot)
        }
      ></button>
    }
  </div>
}
