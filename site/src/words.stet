// What the page says about each move.
import ./rules/envelope { Punch, Punched }
import ./rules/game { Game }
import ./rules/geometry { Spot, spot_name }

pub type Tone = plain | good | bad
pub data Notice { text: Text, tone: Tone = :plain }

// What to do next, for when nothing has just happened.
pub fn prompt(game: Game) -> Notice {
  folds = game.puzzle.level.folds
  Notice {
    text: "The sheet inside has been folded {folds} times. Punch the envelope to find out how.",
  }
}

// "4 holes", or "miss".
pub fn outcome(punch: Punch) -> Text {
  if punch.holes.is_empty() { "miss" } else { punch.holes.size.with_noun("hole", "holes") }
}

pub fn after_punch(game: Game, spot: Spot, punched: Punched) -> Notice {
  name = spot_name(spot)
  layers = game.envelope.punches.last()?.holes.size else 0
  text = match punched {
    :on_crease => "{name} is on a crease, so the punch was refused. That cost nothing."
    :repeated => "You've already punched {name}. That cost nothing."
    :made if layers == 0 => "A miss. There's no paper under {name}."
    :made if layers == 1 => "{name} went through a single layer."
    :made => "{name} went through {layers} layers. Which holes mirror each other?"
  }

  Notice { text }
}

// The flat copy, for someone who can't see it.
pub fn describe_copy(punches: [Punch]) -> Text {
  var text = "The flat copy."
  for i, punch in punches {
    if punch.holes.is_empty() { continue }
    text.add(" Punch {i + 1}: {punch.holes.map(hole => spot_name(hole)).join(", ")}.")
  }

  text
}
