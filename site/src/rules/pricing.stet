// The proof that "Free hint" keeps its promise, and isn't stingy with it, and of the prices that
// How to play gives. Nothing calls this.
import ./cutting { Cut }
import ./game { Game }
import ./hint_model { is_on_track }

pub fn a_free_hint_costs_nothing(take game: Game) -> Game {
  proved require game.is_hint_free()
  claim result.stars() == (old game).stars()

  game.play(:hint)
  game
}

// While cutting, no free press goes without the promise.
pub fn a_plain_hint_at_cuts_costs_a_star(take game: Game) -> Game {
  proved require game.stage == :cutting and not game.is_hint_free()
  claim result.stars() == (old game).stars() - 1

  game.play(:hint)
  game
}

// Pressing again is always promised to be free, unless the press has just accepted the folds.
pub fn a_second_press_is_free(take game: Game) -> Game {
  proved require game.stage != :finished
  claim result.stage != (old game).stage or result.is_hint_free()

  game.play(:hint)
  game
}

// A press is free when the folds would already be accepted, or the cuts are complete and right.
pub fn a_press_on_finished_work_is_free(take game: Game) -> Game {
  proved require if game.stage == :deducing {
    game.envelope.accepts(game.practice)
  } else {
    every cut: Cut { game.cuts.has(cut) == game.wanted_cuts().has(cut) }
  }

  claim result.stars() == (old game).stars()

  game.play(:hint)
  game
}

// A new hint for the next step takes a star, but never the last, even if all is right so far.
pub fn the_next_step_takes_a_star(take game: Game) -> Game {
  proved require game.stage == :deducing and not game.envelope.accepts(game.practice)
  proved require is_on_track(game.envelope.sheet().folds, game.practice.folds)
  proved require every hint in game.fold_hints { hint.kept != game.practice.folds }
  claim result.stars()
    == if (old game).stars() > 1 { (old game).stars() - 1 } else { (old game).stars() }

  game.play(:hint)
  game
}
