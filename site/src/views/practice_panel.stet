// The practice sheet, where the player tries out folds.
import ../folding
import ../rules/geometry { Fold }
import ./board { Board, Panel, pointed_at }
import ./fold_controls { FoldControls, FoldList }
import ./mat { Mat }

pub view PracticePanel() {
  <Panel
    title="Your practice sheet"
    hint="Drag the paper to fold it, or use the arrows."
    id="practice"
  >
    <Board
      class="draggable"
      on.pointerdown={if event.button == 0 { folding.take_hold(event.id, pointed_at(event)) }}
      on.pointermove={folding.drag(event.id, pointed_at(event))}
      on.pointerup={folding.release(event.id)}
      on.pointercancel={folding.let_go()}
    >
      <Mat pose={folding.pose}>
        if folding.aim is some(fold) { <Crease fold={fold}/> }
      </Mat>
    </Board>
    <FoldControls/>
    <FoldList/>
  </Panel>
}

view Crease(fold: Fold) {
  (from, to) = fold.ends()

  <line class="crease" x1={from.x} y1={from.y} x2={to.x} y2={to.y}/>
}
