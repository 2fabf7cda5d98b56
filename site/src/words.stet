// What the page says about each move.
import ./rules/cutting { Cut, CutHint, mistakes }
import ./rules/envelope { Punch, Punched, Verdict }
import ./rules/game { Game }
import ./rules/geometry { Fold, Spot, all_spots, column_name, spot_name }
import ./rules/packet { Packet }
import ./rules/search { FoldHint }

pub type Tone = plain | good | bad
pub data Notice { text: Text, tone: Tone = :plain }

// What to do next, for when nothing has just happened.
pub fn prompt(game: Game) -> Notice {
  match game.stage {
    :deducing => prompt_while_folding(game)
    :cutting if game.has_given_up and game.cuts.is_empty() => Notice {
      text: "That's how it was folded. You can still cut its snowflake, in {game.cuts_needed()} cuts.",
    }
    :cutting => Notice {
      text: "The snowflake takes {game.cuts_needed()} cuts, and you've made {game.cuts.size}.",
    }
    :finished => Notice { text: "Just the snowflake that was asked for.", tone: :good }
  }
}

fn prompt_while_folding(game: Game) -> Notice {
  punches = game.envelope.punches
  fitting = punches.count(punch => punch.fits(game.practice))
  folds = game.puzzle.level.folds
  if punches.all(punch => punch.holes.is_empty()) {
    Notice { text: "The sheet inside has {folds} folds. Punch the envelope to find them." }
  } else if game.practice.folds.is_empty() {
    Notice { text: "Fold the practice sheet so that each dot lands in its own ring." }
  } else if fitting < punches.size {
    Notice { text: "Your folds explain {fitting} of {punches.size.with_noun("punch", "punches")}." }
  } else if game.practice.folds.size < folds and game.puzzle.level is (:parcel | :riddle) {
    Notice {
      text: "That explains every punch so far. The sheet has {folds} folds, but a few take fewer.",
    }
  } else if game.practice.folds.size < folds {
    Notice { text: "That explains every punch so far, but the sheet inside has {folds} folds." }
  } else {
    Notice {
      text: "Your folds explain every punch so far. Check them, or punch again.",
      tone: :good,
    }
  }
}

// `trial` is the practice sheet with the fold that's being aimed.
pub fn while_aiming(punches: [Punch], trial: Packet) -> Notice {
  fitting = punches.count(punch => punch.fits(trial))
  Notice {
    text: "This fold would explain {fitting} of {punches.size.with_noun("punch", "punches")}.",
  }
}

// "4 holes", or "miss".
pub fn outcome(punch: Punch) -> Text {
  if punch.holes.is_empty() { "miss" } else { punch.holes.size.with_noun("hole", "holes") }
}

pub fn after_punch(game: Game, spot: Spot, punched: Punched) -> Notice {
  name = spot_name(spot)
  layers = game.envelope.punches.last()?.holes.size else 0
  text = match punched {
    :on_crease => "{name} is on a crease, so the punch was refused. That cost nothing."
    :repeated => "You've already punched {name}. That cost nothing."
    :made if layers == 0 => "A miss. There's no paper under {name}."
    :made if layers == 1 => "{name} went through a single layer."
    :made => "{name} went through {layers} layers. Which holes mirror each other?"
  }

  Notice { text }
}

pub fn after_check(game: Game, verdict: Verdict) -> Notice {
  punches = game.envelope.punches
  match verdict {
    :accepted => Notice { text: "Solved! Your folds match at every allowed spot.", tone: :good }
    :contradicted(i) => Notice {
      text: "Your folds don't explain punch {i + 1}, at {spot_name(punches[i].spot)}. That check was free.",
      tone: :bad,
    }
    :disproved => {
      name = spot_name(punches[punches.size - 1].spot)
      Notice {
        text: "Not quite. Punch {punches.size}, at {name}, shows the difference. That counts as two.",
        tone: :bad,
      }
    }
  }
}

pub fn after_refused_cut(game: Game, spot: Spot) -> Notice {
  name = spot_name(spot)
  Notice {
    text: if game.practice.is_crease(spot) {
      "{name} is on a crease, so it can't be cut."
    } else {
      "There's no paper at {name}."
    },
  }
}

pub fn after_wrong_flake(game: Game) -> Notice {
  places = mistakes(game.flake(), game.request()).size.with_noun("spot", "spots")
  Notice { text: "It differs from the request at {places}. Fold it up and try again.", tone: :bad }
}

pub fn when_cuts_are_right() -> Notice {
  Notice { text: "Your cuts are right. Open it out.", tone: :good }
}

pub fn after_falling_behind() -> Notice {
  Notice { text: "Another tab had played on, so that move wasn't made.", tone: :bad }
}

pub fn result(game: Game) -> Text {
  hints = game.hints_taken()
  if hints == 0 { return how_it_went(game) }
  "{how_it_went(game)} You took {hints.with_noun("hint", "hints")}."
}

fn how_it_went(game: Game) -> Text {
  if game.has_given_up {
    return "You opened the envelope, but the snowflake is your own work."
  }

  punches = game.envelope.cost().with_noun("punch", "punches")
  penalty = if game.envelope.wrong_guesses > 0 { ", counting two for each wrong guess" } else { "" }
  "You found its folds in {punches}{penalty}. Par is {game.puzzle.level.par}."
}

// The request, for someone who can't see it.
pub fn describe_request(holes: [Cut]) -> Text {
  "The requested snowflake. {holes.map(hole => "{hole.die.title} at {spot_name(hole.spot)}").join(", ")}."
}

// The flat copy, for someone who can't see it.
pub fn describe_copy(punches: [Punch]) -> Text {
  var text = "The flat copy."
  for i, punch in punches {
    if punch.holes.is_empty() { continue }
    text.add(" Punch {i + 1}: {punch.holes.map(hole => spot_name(hole)).join(", ")}.")
  }

  text
}

// Such as "Fold right, between E and F" or "Fold up and left, along L1 to A12".
pub fn describe_fold(fold: Fold) -> Text {
  line = fold.line.abs()
  on_crease = all_spots().filter(spot => fold.offset(spot) == 0)
  place = match on_crease {
    [first, .., last] => "along {spot_name(first)} to {spot_name(last)}"
    _ if fold.toward.dx == 0 => "between {line} and {line + 1}"
    else => "between {column_name(line - 1)} and {column_name(line)}"
  }

  "Fold {fold.toward.label}, {place}"
}

pub fn describe_fold_hint(hint: FoldHint) -> Text {
  keep = "Keep {hint.kept.size.with_noun("fold", "folds")}."
  next = hint.next else return "{keep} Then check."
  "{if hint.kept.is_empty() { "Start with:" } else { "{keep} Then:" }} {describe_fold(next)}."
}

pub fn describe_cut_hint(hint: CutHint) -> Text {
  name = spot_name(hint.spot)
  die = hint.die else return "Mend {name}."
  "Cut {name} with the {die.title.lower_ascii()}."
}
