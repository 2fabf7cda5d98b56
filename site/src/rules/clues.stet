// When the player can already tell that a hint about their folds would be free.
//
// Asking the envelope would be exact, but then the button would say for nothing whether the folds
// are on track. So this has only what the player has been shown.
import ./envelope { Punch }
import ./geometry { Fold, all_spots }
import ./hint_model { is_accepted, is_good_advice, is_longest_start, is_on_track }
import ./hint_proofs { accepted_is_the_same_holes, a_start_can_finish }
import ./model { are_possible }
import ./packet { Packet, gives_same_holes }
import ./search { FoldHint }
import ./spoiling { is_spoiled, spoiled_for_good }

// `level_folds` is the level's number of folds, and `dropped` has folds that a hint didn't keep.
pub data Clues { level_folds: Int, punches: [Punch], hints: [FoldHint], dropped: [List<Fold>] }

// Whether a press of Hint can only accept these folds, or repeat a hint.
pub fn Clues.promise_free_hint(self, guess: Packet) -> Bool {
  @hints.any(hint => @confirm(hint, guess) or @lead_back_to(hint, guess.folds))
}

// A hint's folds would be accepted if it says to check them, or if they leave no fold to spare. So
// would any others that give the same holes.
fn Clues.confirm(self, hint: FoldHint, guess: Packet) -> Bool {
  if hint.next is not none and hint.kept.size + 1 < @level_folds { return false }
  accepted = Packet.of(hint.folds())
  all_spots().all(spot => guess.makes(spot, accepted.holes(spot)))
}

// Whether a hint would keep just the folds that this one did, unless it accepts them all.
fn Clues.lead_back_to(self, hint: FoldHint, folds: [Fold]) -> Bool {
  claim result
    == (folds.starts_with(hint.kept)
      and (every count in hint.kept.size + 1..=folds.size {
        (count == folds.size and count >= @level_folds) or @rule_out(folds[..count])
      }))

  if not folds.starts_with(hint.kept) { return false }
  for count in hint.kept.size + 1..=folds.size {
    is_accepted_if_on_track = count == folds.size and count >= @level_folds
    if not (is_accepted_if_on_track or @rule_out(folds[..count])) { return false }
  }

  true
}

// The starts of `folds` that this hint didn't keep, and that weren't yet known to be off track.
pub fn Clues.newly_dropped(self, hint: FoldHint, folds: [Fold]) -> List<List<Fold>> {
  claim every start in result { folds.starts_with(start) and start.size > hint.kept.size }
  claim every count in hint.kept.size + 1..=folds.size {
    @rule_out(folds[..count]) or result.has(folds[..count])
  }

  var starts = List<List<Fold>>()
  for count in hint.kept.size + 1..=folds.size {
    if not @rule_out(folds[..count]) { starts.push(folds[..count]) }
  }

  starts
}

// Whether these folds are known to be off track.
fn Clues.rule_out(self, folds: [Fold]) -> Bool {
  @dropped.any(start => @doom(start, folds)) or @contradict(Packet.of(folds))
}

// Past the level's number, folds that begin off track may yet be accepted.
fn Clues.doom(self, start: [Fold], folds: [Fold]) -> Bool {
  folds == start or (folds.starts_with(start) and folds.size <= @level_folds)
}

fn Clues.contradict(self, packet: Packet) -> Bool {
  has_none_to_spare = packet.folds.size >= @level_folds
  @punches.any(
    punch => is_visibly_spoiled(packet, punch) or (has_none_to_spare and not punch.fits(packet))
  )
}

// Whether this punch alone shows the folds to be spoiled, as spoiling.stet puts it: one of its dots
// is on a crease, or on paper without one.
fn is_visibly_spoiled(packet: Packet, punch: Punch) -> Bool {
  packet.cells.any(
    dot => punch.holes.has(dot.home)
      and (dot.is_creased
        or packet.cells.any(cell => cell.place == dot.place and not punch.holes.has(cell.home)))
  )
}

pub spec fn Clues.are_true_of(self, sheet: Packet) -> Bool {
  @level_folds == sheet.folds.size
    and (every punch in @punches {
      not sheet.is_crease(punch.spot) and punch.holes == sheet.holes(punch.spot)
    })
    and (every hint in @hints { is_good_advice(sheet.folds, hint.kept, hint.next) })
    and (every start in @dropped { not is_on_track(sheet.folds, start) })
}

// Whichever sheet the clues came from, a promised hint accepts the folds or is a repeat.
pub proof fn promises_are_kept(clues: Clues, sheet: Packet, guess: Packet) {
  require clues.are_true_of(sheet)
  claim if clues.promise_free_hint(guess) {
    gives_same_holes(sheet, guess)
      or clues.hints.any(hint => is_longest_start(sheet.folds, guess.folds, hint.kept))
  }

  accepted_is_the_same_holes(sheet, guess)
  prove every hint in clues.hints {
    if clues.confirm(hint, guess) { gives_same_holes(sheet, guess) }
  } by {
    confirmed_is_accepted(clues, sheet, guess, hint)
  }

  prove every count in 0..=guess.folds.size {
    if clues.rule_out(guess.folds[..count]) { not is_on_track(sheet.folds, guess.folds[..count]) }
  } by {
    ruled_out_is_off_track(clues, sheet, guess.folds[..count])
  }
}

proof fn confirmed_is_accepted(clues: Clues, sheet: Packet, guess: Packet, hint: FoldHint) {
  require clues.level_folds == sheet.folds.size
    and is_good_advice(sheet.folds, hint.kept, hint.next)
  claim if clues.confirm(hint, guess) { gives_same_holes(sheet, guess) }

  if not clues.confirm(hint, guess) { return }

  // The hint's own folds can be made, and would be accepted.
  prove are_possible(hint.folds()) and is_accepted(sheet.folds, hint.folds())
  accepted_is_the_same_holes(sheet, Packet.of(hint.folds()))
}

proof fn ruled_out_is_off_track(clues: Clues, sheet: Packet, folds: [Fold]) {
  require clues.are_true_of(sheet) and are_possible(folds)
  claim if clues.rule_out(folds) { not is_on_track(sheet.folds, folds) }

  prove every start in clues.dropped {
    if folds.size <= sheet.folds.size and folds.starts_with(start) {
      not is_on_track(sheet.folds, folds)
    }
  } by {
    if folds.size <= sheet.folds.size and folds.starts_with(start) {
      a_start_can_finish(sheet.folds, folds, start.size, sheet.folds.size - folds.size)
    }
  }

  if Packet.of(folds) returns packet { contradicted_is_off_track(clues, sheet, packet) }
}

proof fn contradicted_is_off_track(clues: Clues, sheet: Packet, packet: Packet) {
  require clues.are_true_of(sheet)
  claim if clues.contradict(packet) { not is_on_track(sheet.folds, packet.folds) }

  accepted_is_the_same_holes(sheet, packet)
  prove every punch in clues.punches {
    if is_visibly_spoiled(packet, punch) { not is_on_track(sheet.folds, packet.folds) }
  } by {
    spoiled_is_off_track(sheet, packet, punch)
  }
}

proof fn spoiled_is_off_track(sheet: Packet, packet: Packet, punch: Punch) {
  require punch.holes == sheet.holes(punch.spot)
  claim if is_visibly_spoiled(packet, punch) { not is_on_track(sheet.folds, packet.folds) }

  more = sheet.folds.size - packet.folds.size
  prove every dot in packet.cells {
    every cell in packet.cells {
      if is_spoiled(sheet.folds, packet.folds, punch.spot, dot.home, cell.home) {
        not is_on_track(sheet.folds, packet.folds)
      }
    }
  } by {
    spoiled_for_good(sheet.folds, packet.folds, more, punch.spot, dot.home, cell.home)
  }
}

pub proof fn a_repeat_is_promised(clues: Clues, guess: Packet, hint: FoldHint) {
  require clues.hints.has(hint) and guess.folds.starts_with(hint.kept)
  require every count in hint.kept.size + 1..=guess.folds.size {
    clues.rule_out(guess.folds[..count])
  }

  claim clues.promise_free_hint(guess)
}
