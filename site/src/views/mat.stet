// The cutting mat, on which the practice sheet lies.
import ../drawing/pose { Pose }
import ../rules/cutting { Cut }
import ../rules/geometry { side }
import ./board { Drawing, Rulers, grid_lines }
import ./paper { Paper }

// `children` are drawn over the paper.
pub view Mat(pose: Pose, holes: [Cut] = [], children: view()) {
  <div class="mat">
    <Drawing label="The practice sheet, with {pose.folds.size.with_noun("fold", "folds")}">
      <rect class="frame" width={side} height={side}/>
      <Rulers/>
      <Paper pose={pose} holes={holes}/>
      <path class="grid" d={grid_lines()}/>
      children()
    </Drawing>
  </div>
}
