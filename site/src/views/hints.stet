// The Hint button, and the hints that it has given.
import icons { Icon }
import widgets/dialog
import ../asking
import ../folding
import ../rules/geometry { spot_name }
import ../session
import ../words
import ./die_picture { DiePicture }

pub view HintButton() {
  live label = if session.game.is_hint_free() { "Free hint" } else { "Hint" }

  <button class="hint" on.click={await offer_hint()}><Icon name={icons.lightbulb}/>{@label}</button>
}

// Without the promise, this asks even if the hint would be free. Otherwise the question would give
// away whether the folds are right.
fn offer_hint() {
  if session.game.hints_taken() > 0
      or session.game.is_hint_free()
      or await dialog.confirm("A hint can cost a star. Take one?", accept: "Yes", decline: "No") {
    asking.take_hint()
  }
}

pub view FoldHints() {
  if session.game.fold_hints.is_empty() { return }
  <ol class="hints" aria-label="Your hints">
    for i, hint in session.game.fold_hints key i {
      <li>
        <span>{words.describe_fold_hint(hint)}</span>
        <button class="small" aria-label="Follow hint {i + 1}" on.click={folding.follow_hint(i)}>
          "Follow"
        </button>
      </li>
    }
  </ol>
}

pub view CutHints() {
  if session.game.cut_hints.is_empty() { return }
  <ol class="hints" aria-label="Your hints">
    for i, hint in session.game.cut_hints key i {
      <li class.followed={hint.is_followed(session.game.cuts)}>
        <span>{words.describe_cut_hint(hint)}</span>
        if hint.die is some(die) { <DiePicture die={die}/> }
      </li>
    }
  </ol>
}

// A mark on the folded sheet, at each hinted spot that's still wrong.
pub view HintMarks() {
  for i, hint in session.game.cut_hints key i {
    if hint.is_followed(session.game.cuts) { continue }
    spot = hint.spot
    <rect
      class="mark"
      x={spot.x - 1}
      y={spot.y - 1}
      width="2"
      height="2"
      rx="0.3"
      data-spot={spot_name(spot)}
    />
  }
}
