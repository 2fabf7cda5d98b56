// The proof that "Free hint" keeps its promise, and isn't stingy with it. Nothing calls this.
import ./game { Game }

pub fn a_free_hint_costs_nothing(take game: Game) -> Game {
  proved require game.is_hint_free()
  claim result.stars() == (old game).stars()

  game.play(:hint)
  game
}

// While cutting, no free press goes without the promise.
pub fn a_plain_hint_at_cuts_costs_a_star(take game: Game) -> Game {
  proved require game.stage == :cutting and not game.is_hint_free()
  claim result.stars() == (old game).stars() - 1

  game.play(:hint)
  game
}

// Pressing again is always promised to be free, unless the press has just accepted the folds.
pub fn a_second_press_is_free(take game: Game) -> Game {
  proved require game.stage != :finished
  claim result.stage != (old game).stage or result.is_hint_free()

  game.play(:hint)
  game
}
