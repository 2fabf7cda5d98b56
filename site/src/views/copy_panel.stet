// The flat copy, which has every hole so far and no creases.
import ../rules/envelope { Punch }
import ../rules/geometry { side, spot_name }
import ../session
import ../words
import ./board { Board, Drawing, Hole, Panel, Rulers, grid_lines, ink }

pub view CopyPanel() {
  live punches = session.game.envelope.punches

  <Panel
    title="The flat copy"
    hint="The same sheet, opened. Mirrored holes betray a fold."
    id="copy"
  >
    <Board class="copy">
      <Drawing label={words.describe_copy(@punches)}>
        <rect class="sheet" width={side} height={side}/>
        <path class="grid" d={grid_lines()}/>
        <Rulers/>
        if @punches.all(punch => punch.holes.is_empty()) {
          <text class="blank" x="12" y="12.3">"No holes yet"</text>
        }
        for i, punch in @punches key i {
          <g class="holes {ink(i, punch)}" class.dimmed={session.is_dimmed(i)}>
            for j, hole in punch.holes key j {
              <Hole at={hole} number={i + 1} style.--delay="{j * 40}ms"/>
            }
          </g>
        }
      </Drawing>
    </Board>
    <div class="log" role="group" aria-label="Punches so far">
      for i, punch in @punches key i { <Entry index={i} punch={punch}/> }
    </div>
  </Panel>
}

view Entry(index: Int, punch: Punch) {
  <button
    class="entry {ink(index, punch)}"
    aria-pressed={session.spotlight == index}
    on.click={session.toggle_spotlight(index)}
  >
    <b>"{index + 1}"</b>
    " {spot_name(punch.spot)}, {words.outcome(punch)}"
  </button>
}
