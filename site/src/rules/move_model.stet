// What a move does to a game, subject by subject, for the claims of Game.play. Nothing here runs.
// Each function is given the game `before` the move and `after` it.
import ./cutting { Cut }
import ./game { Game, Move, Reply }
import ./geometry { Spot }
import ./hint_model { is_first_wrong, is_longest_start }
import ./model { has_crease_at }
import ./request_model { holes_left }

// Check and Hint both accept the folds that give the right holes.
spec fn gets_accepted(before: Game, move: Move) -> Bool {
  before.stage == :deducing
    and move is (:check | :hint)
    and before.envelope.accepts(before.practice)
}

// The stages come in order. Cutting begins with accepted folds or by giving up, which is never
// forgotten. The request then stays as it is, and the game ends when that's handed in.
pub spec fn keeps_to_the_stages(before: Game, move: Move, reply: Reply, after: Game) -> Bool {
  gives_up = before.stage == :deducing and move == :give_up
  hands_in_the_request = move == :hand_in
    and is_permutation(
      holes_left(after.practice, after.cuts),
      holes_left(after.practice, after.wanted_cuts()),
    )

  is_next_stage = match before.stage {
    :deducing if gets_accepted(before, move) or gives_up => after.stage == :cutting
    :cutting if hands_in_the_request => after.stage == :finished
    else => after.stage == before.stage
  }

  is_next_stage
    and (reply == :checked(:accepted)) == gets_accepted(before, move)
    and after.has_given_up == (before.has_given_up or gives_up)
    and (before.stage == :deducing or after.wanted_cuts() == before.wanted_cuts())
    and (before.stage != :finished or reply == :not_allowed)
}

// A new punch costs one. A guess costs two just when it's wrong and no punch had shown that, and
// then one does. Nothing else costs anything.
pub spec fn charges_fairly(before: Game, move: Move, reply: Reply, after: Game) -> Bool {
  is_paid_guess = before.stage == :deducing
    and move == :check
    and after.stage == :deducing
    and before.envelope.punches.all(punch => punch.fits(after.practice))

  price = if is_paid_guess { 2 } else if reply == :punched(:made) { 1 } else { 0 }
  after.envelope.cost() == before.envelope.cost() + price
    and (reply == :checked(:disproved)) == is_paid_guess
    and (not is_paid_guess or after.envelope.punches.any(punch => not punch.fits(after.practice)))
}

// Only a punch or a check touches the envelope, and every earlier punch is still there.
pub spec fn punches_as_asked(before: Game, move: Move, reply: Reply, after: Game) -> Bool {
  after.envelope.punches.starts_with(before.envelope.punches) and match move {
    :punch(spot) if before.stage == :deducing => is_punched_at(spot, before, reply, after)
    :check if before.stage == :deducing => true
    else => identical(after.envelope, before.envelope)
  }
}

// A punch goes in at the spot that was asked for, unless that's on a crease or has been punched.
spec fn is_punched_at(spot: Spot, before: Game, reply: Reply, after: Game) -> Bool {
  (sheet, earlier, punches) =
    (after.envelope.sheet(), before.envelope.punches, after.envelope.punches)
  if has_crease_at(sheet.folds, spot) {
    reply == :punched(:on_crease) and punches == earlier and after.envelope.creases.has(spot)
  } else if earlier.any(punch => punch.spot == spot) {
    reply == :punched(:repeated) and punches == earlier
  } else {
    reply == :punched(:made)
      and punches.size == earlier.size + 1
      and punches[earlier.size].spot == spot
      and punches[earlier.size].holes == sheet.holes(spot)
  }
}

// The player's folds change only as they ask, and not at all once they've been accepted.
pub spec fn folds_as_asked(before: Game, move: Move, after: Game) -> Bool {
  if before.stage != :deducing { return identical(after.practice, before.practice) }
  (earlier, folds) = (before.practice.folds, after.practice.folds)
  match move {
    :fold(fold) if before.practice.can_fold(fold) => folds == earlier + [fold]
    :unfold if not earlier.is_empty() => folds == earlier[..earlier.size - 1]
    :flatten => folds.is_empty()
    :give_up => identical(after.practice, after.envelope.sheet())
    :follow(index) if 0 <= index < after.fold_hints.size => folds == after.fold_hints[index].folds()
    else => identical(after.practice, before.practice)
  }
}

// A cut through paper is made, or mended if it was there, and the other spots are left alone.
pub spec fn cuts_as_asked(before: Game, move: Move, after: Game) -> Bool {
  if before.stage != :cutting { return after.cuts == before.cuts }
  match move {
    :cut(cut) if not after.practice.holes(cut.spot).is_empty() => {
      after.cuts.has(cut) != before.cuts.has(cut)
        and (every other: Cut {
          other.spot == cut.spot or after.cuts.has(other) == before.cuts.has(other)
        })
    }
    :mend_all => after.cuts.is_empty()
    else => after.cuts == before.cuts
  }
}

// A hint about folds keeps all that it can. It joins the list, unless it's there already.
pub spec fn hints_at_folds(before: Game, move: Move, reply: Reply, after: Game) -> Bool {
  listed = before.fold_hints
  if move == :hint and before.stage == :deducing and after.stage == :deducing {
    reply is :fold_hint(hint)
      and is_longest_start(after.envelope.sheet().folds, after.practice.folds, hint.kept)
      and after.fold_hints == (if listed.has(hint) { listed } else { listed + [hint] })
  } else {
    after.fold_hints == listed
  }
}

// A hint about cuts is for the first wrong one, and joins its list in the same way. The cuts are
// only called right when they are.
pub spec fn hints_at_cuts(before: Game, move: Move, reply: Reply, after: Game) -> Bool {
  (listed, wanted) = (before.cut_hints, after.wanted_cuts())
  if reply == :cuts_are_right {
    after.cut_hints == listed and (every cut: Cut { after.cuts.has(cut) == wanted.has(cut) })
  } else if move == :hint and before.stage == :cutting {
    reply is :cut_hint(hint)
      and is_first_wrong(after.cuts, wanted, hint.spot)
      and after.cut_hints == (if listed.has(hint) { listed } else { listed + [hint] })
  } else {
    after.cut_hints == listed
  }
}
