// The proof that a player who does what the hints say always finishes, from any folds or cuts.
// Nothing calls this.
import ./cutting { Cut }
import ./game { Game }
import ./geometry { Fold, Spot, all_spots, comes_before }
import ./hint_model { can_finish, is_accepted, is_on_track, is_right }
import ./hint_proofs { accepted_is_the_same_holes, more_folds_do_no_harm }
import ./request_proofs { same_cuts_open_alike }

// It takes at most the level's number of hints, and a last press of Hint to check the folds.
pub fn hints_lead_to_accepted_folds(take game: Game) -> Game {
  spec secret = (old game).envelope.sheet().folds
  proved require game.stage == :deducing
  claim result.stage == :cutting and result.has_given_up == (old game).has_given_up
  claim result.envelope.cost() == (old game).envelope.cost()

  for round in 0..game.puzzle.level.folds {
    invariant game.stage == :deducing
      and identical(game.envelope, old game.envelope)
      and game.has_given_up == old game.has_given_up

    // Each round adds a fold and stays on track, and there's only room for the level's number.
    invariant round == 0 or has_come_this_far(secret, game.practice.folds, round)

    follow_a_hint(edit game, round)
    if game.stage == :cutting { return game }
  }

  game.play(:hint)
  game
}

spec fn has_come_this_far(secret: [Fold], folds: [Fold], count: Int) -> Bool {
  is_accepted(secret, folds) or (is_on_track(secret, folds) and folds.size >= count)
}

fn follow_a_hint(edit game: Game, round: Int) {
  spec secret = (old game).envelope.sheet().folds
  proved require game.stage == :deducing
  proved require round == 0 or has_come_this_far(secret, game.practice.folds, round)
  claim identical(game.envelope, old game.envelope) and game.has_given_up == old game.has_given_up
  claim game.stage == :cutting
    or (game.stage == :deducing and has_come_this_far(secret, game.practice.folds, round + 1))

  proof accepted_is_the_same_holes(game.envelope.sheet(), game.practice)
  :fold_hint(hint) = game.play(:hint) else return
  index = game.fold_hints.find(hint) else return
  game.play(:follow(index))
  prove every more in 0..=secret.size - hint.folds().size {
    if can_finish(secret, hint.folds(), more) { is_on_track(secret, hint.folds()) }
  } by {
    more_folds_do_no_harm(secret, hint.folds(), more, secret.size - hint.folds().size)
  }
}

// Each hint puts one more spot right, so there's at most one for each.
pub fn hints_lead_to_the_snowflake(take game: Game) -> Game {
  spec wanted = (old game).wanted_cuts()
  proved require game.stage == :cutting
  claim result.stage == :finished

  spots = all_spots()
  for i, spot in spots {
    invariant game.stage == :cutting and game.wanted_cuts() == wanted
    invariant every done in spots[..i] { is_right(game.cuts, wanted, done) }

    cut_as_hinted(edit game, spot)
  }

  proof same_cuts_open_alike(game.practice, game.cuts, wanted)
  game.play(:hand_in)
  game
}

fn cut_as_hinted(edit game: Game, next: Spot) {
  spec wanted = (old game).wanted_cuts()
  proved require game.stage == :cutting
  proved require every spot: Spot {
    if comes_before(spot, next) { is_right(game.cuts, wanted, spot) }
  }

  claim game.stage == :cutting and game.wanted_cuts() == old game.wanted_cuts()
  claim every spot: Spot {
    if not comes_before(next, spot) { is_right(game.cuts, wanted, spot) }
  }

  :cut_hint(hint) = game.play(:hint) else return
  if hint.die is some(die) {
    missing = Cut { spot: hint.spot, die }

    // So playing it makes a cut, and neither mends one nor is refused.
    prove not game.cuts.has(missing) and not game.practice.holes(missing.spot).is_empty()
    game.play(:cut(missing))
  } else if game.cuts.first_where(cut => cut.spot == hint.spot) is some(unwanted) {
    game.play(:cut(unwanted))

    // The same cut again mends it, and leaves no other at that spot.
    prove not game.cuts.has(unwanted)
    prove every cut in game.cuts { cut.spot != hint.spot }
  }
}
