// The player's folded sheet, and the dies with which to cut it.
import ../drawing/layers { layers_of }
import ../drawing/pose { Pose }
import ../drawing/shapes { die_path, paper_path }
import ../folding
import ../rules/cutting { Die, mistakes }
import ../rules/geometry { spot_name }
import ../session
import ../workshop
import ./board { Board, Panel, SpotButtons }
import ./die_picture { DiePicture }
import ./hints { CutHints, HintButton, HintMarks }
import ./mat { Mat }

pub view CuttingPanel() {
  live game = session.game
  live is_still = not folding.animate.running
  live pose = if workshop.is_open and @is_still { Pose { folds: [] } } else { folding.pose }
  live caption = if @game.stage == :cutting {
    "Pick a shape, then a spot. Cut it again to mend it."
  } else {
    "Opened out, with its creases showing."
  }

  <Panel title="Your sheet" caption={@caption} id="cutting">
    <Board>
      <Mat pose={@pose} holes={@game.flake()}>
        if workshop.shows_verdict {
          <Creases/>
          for i, spot in mistakes(@game.flake(), @game.request()) key i {
            <circle class="mistake" cx={spot.x} cy={spot.y} r="1" data-spot={spot_name(spot)}/>
          }
        } else if @is_still {
          <HintMarks/>
          <Cuts/>
        }
      </Mat>
      if not workshop.is_open and @is_still {
        <SpotButtons verb="Cut" on.pick={workshop.cut(value)}/>
      }
    </Board>
    if @game.stage == :cutting { <Dies/> <Actions/> <HintButton/> <CutHints/> }
  </Panel>
}

view Creases() {
  for i, layer in layers_of(session.game.practice.folds) key i {
    <path class="creases" d={paper_path(layer.outline, [])}/>
  }
}

// The cuts are painted over the paper too, so that the shadows of its layers don't dim them.
view Cuts() {
  for i, cut in session.game.cuts key i {
    <path
      class="cut {cut.die.name}"
      d={die_path(cut.die, cut.spot)}
      data-spot={spot_name(cut.spot)}
    />
  }
}

view Dies() {
  <div class="dies" role="group" aria-label="Shapes">
    for die in Die.all {
      <button
        aria-label={die.title}
        data-tip={die.title}
        aria-pressed={workshop.die == die}
        on.click={workshop.pick_up(die)}
      >
        <DiePicture die={die}/>
      </button>
    }
  </div>
}

view Actions() {
  live has_no_cuts = session.game.cuts.is_empty()

  <div class="actions">
    <button disabled={@has_no_cuts or workshop.is_open} on.click={session.mend_all()}>
      "Mend all"
    </button>
    <button
      class="primary"
      disabled={@has_no_cuts}
      on.click={if workshop.is_open { workshop.fold_up() } else { workshop.open_sheet() }}
    >
      if workshop.is_open { "Fold it up again" } else { "Open it out" }
    </button>
  </div>
}
