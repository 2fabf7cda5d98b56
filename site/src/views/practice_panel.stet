// The practice sheet, where the player tries out folds.
import ../drawing/pose { Pose }
import ../folding
import ../news
import ../rules/envelope { Punch }
import ../rules/geometry { Fold, spot_name }
import ../session
import ./board { Board, Panel, ink, pointed_at }
import ./fold_controls { FoldControls, FoldList }
import ./hints { FoldHints }
import ./mat { Mat }

pub view PracticePanel() {
  live has_dots = session.game.envelope.punches.any(punch => not punch.holes.is_empty())
  live caption = if @has_dots {
    "Drag to fold, until each dot lands in its own ring."
  } else {
    "Drag the paper to fold it, or use the arrows."
  }

  <Panel title="Your practice sheet" caption={@caption} id="practice">
    <Board
      class="draggable"
      id="practice-sheet"
      on.pointerdown={if event.button == 0 { folding.take_hold(event.id, pointed_at(event)) }}
      on.pointermove={folding.drag(event.id, pointed_at(event))}
      on.pointerup={folding.release(event.id)}
      on.pointercancel={folding.let_go()}
    >
      <Mat pose={folding.pose}>
        if folding.aim is some(fold) { <Crease fold={fold}/> }
        <Tracings/>
      </Mat>
    </Board>
    <FoldControls/>
    // These come first, so that a Follow button stays put as the folds change.
    <FoldHints/>
    <FoldList/>
  </Panel>
}

view Crease(fold: Fold) {
  (from, to) = fold.ends()

  <line class="crease" x1={from.x} y1={from.y} x2={to.x} y2={to.y}/>
}

// Each punch's holes are traced onto the paper, as dots that travel with it. The right folds bring
// them all into the ring where the punch went in.
view Tracings() {
  live punches = session.game.envelope.punches

  // While a flap hovers, its dots show where they'll come down.
  live pose = if folding.aim is none { folding.pose } else { Pose { folds: folding.trial.folds } }

  for i, punch in @punches key i {
    <g class="tracing {ink(i, punch)}" class.dimmed={news.is_dimmed(i)}>
      <Target punch={punch}/>
    </g>
  }

  // The dots come last, so that no ring or cross hides one.
  for i, punch in @punches key i {
    <g class="tracing {ink(i, punch)}" class.dimmed={news.is_dimmed(i)}>
      for j, hole in punch.holes key j {
        seen = @pose.locate(hole)
        <circle class="dot" cx={seen.x.round_to(2)} cy={seen.y.round_to(2)} r="0.4"/>
      }
    </g>
  }
}

// A miss is a cross, which the paper has to leave clear.
view Target(punch: Punch) {
  (x, y) = (punch.spot.x, punch.spot.y)

  if punch.holes.is_empty() {
    <path
      class="cross"
      d="M{x} {y}m-0.6 -0.6l1.2 1.2m0 -1.2l-1.2 1.2"
      data-spot={spot_name(punch.spot)}
    />
  } else {
    <circle class="target" cx={x} cy={y} r="0.8" data-spot={spot_name(punch.spot)}/>
  }
}
