// The snowflake that has been asked for.
import ../drawing/shapes { die_path }
import ../rules/geometry { side, spot_name }
import ../session
import ../words
import ./board { Board, Drawing, Panel, Rulers, grid_lines }
import ./fold_controls { FoldList }

pub view RequestPanel() {
  live request = session.game.request()

  <Panel
    title="The request"
    caption="This was in the envelope too. Each cut goes through every layer."
    id="request"
    tabindex="-1"
  >
    <Board class="request">
      <Drawing label={words.describe_request(@request)}>
        <rect class="blueprint" width={side} height={side}/>
        <path class="grid" d={grid_lines()}/>
        <Rulers/>
        for i, hole in @request key i {
          <path
            class="wanted {hole.die.name}"
            d={die_path(hole.die, hole.spot)}
            data-spot={spot_name(hole.spot)}
          />
        }
      </Drawing>
    </Board>
    <FoldList/>
  </Panel>
}
