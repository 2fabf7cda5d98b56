// The flat copy, which has every hole so far and no creases.
import icons { Icon }
import ../folding
import ../news
import ../rules/envelope { Punch }
import ../rules/geometry { side, spot_name }
import ../session
import ../words
import ./board { Board, Drawing, Hole, Panel, Rulers, grid_lines, ink }

pub view CopyPanel() {
  live punches = session.game.envelope.punches

  <Panel
    title="The flat copy"
    caption="The same sheet, opened. Mirrored holes betray a fold."
    id="copy"
  >
    <Board class="copy">
      <Drawing label={words.describe_copy(@punches)}>
        <rect class="sheet" width={side} height={side}/>
        <path class="grid" d={grid_lines()}/>
        <Rulers/>
        if @punches.all(punch => punch.holes.is_empty()) {
          <text class="blank" x="12" y="12.3">"No holes yet"</text>
        }
        for i, punch in @punches key i {
          <g class="holes {ink(i, punch)}" class.dimmed={news.is_dimmed(i)}>
            for j, hole in punch.holes key j {
              <Hole at={hole} number={i + 1} style.--delay="{j * 40}ms"/>
            }
            if not folding.trial.folds.is_empty() { <Prediction punch={punch}/> }
          </g>
        }
      </Drawing>
    </Board>
    <div class="log" role="group" aria-label="Punches so far">
      for i, punch in @punches key i { <Entry index={i} punch={punch}/> }
    </div>
    if not @punches.is_empty() {
      <p class="key">"As you fold, rings show the holes that you'd get."</p>
    }
  </Panel>
}

// Rings where the same punch would make holes in the practice sheet.
view Prediction(punch: Punch) {
  for i, hole in folding.trial.holes(punch.spot) key i {
    <circle
      class="ring"
      class.stray={not punch.holes.has(hole)}
      cx={hole.x}
      cy={hole.y}
      r="0.9"
      data-spot={spot_name(hole)}
    />
  }
}

view Entry(index: Int, punch: Punch) {
  <button
    class="entry {ink(index, punch)}"
    aria-pressed={news.spotlight == index}
    on.click={news.toggle_spotlight(index)}
  >
    <b>"{index + 1}"</b>
    " {spot_name(punch.spot)}, {words.outcome(punch)}"
    <Fit punch={punch}/>
  </button>
}

// This takes the same room even when it's blank. On a phone the practice sheet is below the log,
// and would otherwise shift in the middle of a drag.
view Fit(punch: Punch) {
  if folding.trial.folds.is_empty() {
    <span class="fit"></span>
  } else if punch.fits(folding.trial) {
    <span class="fit fits" role="img" aria-label="fits your folds"><Icon name={icons.check}/></span>
  } else {
    <span class="fit clashes" role="img" aria-label="doesn't fit your folds">
      <Icon name={icons.x}/>
    </span>
  }
}
