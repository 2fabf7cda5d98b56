// The practice sheet, where the player tries out folds.
import ../drawing/pose { Pose }
import ../folding
import ../rules/envelope { Punch }
import ../rules/geometry { Fold, spot_name }
import ../session
import ./board { Board, Panel, ink, pointed_at }
import ./fold_controls { FoldControls, FoldList }
import ./mat { Mat }

pub view PracticePanel() {
  <Panel
    title="Your practice sheet"
    hint="Drag the paper to fold it, or use the arrows."
    id="practice"
  >
    <Board
      class="draggable"
      on.pointerdown={if event.button == 0 { folding.take_hold(event.id, pointed_at(event)) }}
      on.pointermove={folding.drag(event.id, pointed_at(event))}
      on.pointerup={folding.release(event.id)}
      on.pointercancel={folding.let_go()}
    >
      <Mat pose={folding.pose}>
        if folding.aim is some(fold) { <Crease fold={fold}/> }
        for i, punch in session.game.envelope.punches key i { <Tracing index={i} punch={punch}/> }
      </Mat>
    </Board>
    <FoldControls/>
    <FoldList/>
  </Panel>
}

view Crease(fold: Fold) {
  (from, to) = fold.ends()

  <line class="crease" x1={from.x} y1={from.y} x2={to.x} y2={to.y}/>
}

// A punch's holes, traced onto the paper as dots that travel with it. The right folds bring them
// all into the ring where the punch went in. A miss is a cross, which the paper has to leave clear.
view Tracing(index: Int, punch: Punch) {
  // While a flap hovers, its dots show where they'll come down.
  live pose = if folding.aim is none { folding.pose } else { Pose { folds: folding.trial.folds } }

  (x, y) = (punch.spot.x, punch.spot.y)

  <g class="tracing {ink(index, punch)}" class.dimmed={session.is_dimmed(index)}>
    <circle class="target" cx={x} cy={y} r="0.8" data-spot={spot_name(punch.spot)}/>
    if punch.holes.is_empty() {
      <path class="cross" d="m{x} {y}m-0.3 -0.3l0.6 0.6m0 -0.6l-0.6 0.6"/>
    }
    for i, hole in punch.holes key i {
      seen = @pose.locate(hole)
      <circle class="dot" cx={seen.x.round_to(2)} cy={seen.y.round_to(2)} r="0.4"/>
    }
  </g>
}
