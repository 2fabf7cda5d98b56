// The buttons under the practice sheet, with which any fold can be made without dragging.
import icons { Icon }
import ../folding
import ../rules/geometry { Direction, Fold }
import ../session
import ../words
import ./hints { HintButton }

pub view FoldControls() {
  live practice = session.game.practice

  <div class="arrows" role="group" aria-label="Which way to fold">
    for toward in Direction.all {
      <button
        id="toward-{toward.name}"
        aria-label="Fold {toward.label}"
        aria-pressed={folding.aim?.toward == toward}
        disabled={@practice.possible_folds(toward).is_empty()}
        on.click={
          folding.aim_toward(toward)
          Window.focus("crease")
        }
      >
        <Arrow toward={toward}/>
      </button>
    }
  </div>
  if folding.aim is some(fold) {
    <Aiming fold={fold}/>
  } else {
    <div class="actions">
      <button disabled={@practice.folds.is_empty()} on.click={folding.unfold()}>
        <Icon name={icons.undo_2}/>"Unfold"
      </button>
      <button disabled={@practice.folds.is_empty()} on.click={folding.flatten()}>"Flatten"</button>
    </div>
  }

  // These have a row of their own, so that a double click on Fold can't cost a guess or a star.
  <div class="asking">
    <HintButton/>
    <button
      class="primary"
      disabled={@practice.folds.is_empty() or folding.aim is not none}
      on.click={session.check()}
    >
      "Check my folds"
    </button>
  </div>
}

view Aiming(fold: Fold) {
  live choices = session.game.practice.possible_folds(fold.toward)

  // These controls are about to go, so the focus returns to the arrow that brought them.
  fn leave() { Window.focus("toward-{fold.toward.name}") }

  <div class="actions">
    <input
      type="range"
      id="crease"
      aria-label="Size of the flap"
      aria-valuetext={words.describe_fold(fold)}
      min="1"
      max={@choices.size}
      value={(@choices.find(fold) else 0) + 1}
      on.input={folding.aim_at(@choices.get(value - 1))}
      on.keydown.enter.prevent={
        leave()
        folding.finish_fold()
      }
    />
    <button
      on.click={
        leave()
        folding.let_go()
      }
    >
      "Cancel"
    </button>
    <button
      class="primary"
      on.click={
        leave()
        folding.finish_fold()
      }
    >
      "Fold"
    </button>
  </div>
}

pub view FoldList() {
  <ol class="folds" aria-label="Your folds">
    for i, fold in folding.trial.folds key i {
      <li class.aimed={i == session.game.practice.folds.size}>{words.describe_fold(fold)}</li>
    }
  </ol>
}

view Arrow(toward: Direction) {
  match toward {
    :left => <Icon name={icons.arrow_left}/>
    :up => <Icon name={icons.arrow_up}/>
    :down => <Icon name={icons.arrow_down}/>
    :right => <Icon name={icons.arrow_right}/>
    :up_left => <Icon name={icons.arrow_up_left}/>
    :up_right => <Icon name={icons.arrow_up_right}/>
    :down_left => <Icon name={icons.arrow_down_left}/>
    :down_right => <Icon name={icons.arrow_down_right}/>
  }
}
