// When the player can already tell that a hint about their folds would be free.
//
// Asking the envelope would be exact, but then the button would say for nothing whether the folds
// are on track. So this has only what the player has been shown.
import ./envelope { Punch }
import ./geometry { Fold, all_spots }
import ./packet { Packet }
import ./search { FoldHint }

// `level_folds` is the level's number of folds, and `dropped` has folds that a hint didn't keep.
pub data Clues { level_folds: Int, punches: [Punch], hints: [FoldHint], dropped: [List<Fold>] }

// Whether a press of Hint can only accept these folds, or repeat a hint.
pub fn Clues.promise_free_hint(self, guess: Packet) -> Bool {
  @hints.any(hint => @confirm(hint, guess) or @lead_back_to(hint, guess.folds))
}

// A hint's folds would be accepted if it says to check them, or if they leave no fold to spare. So
// would any others that give the same holes.
fn Clues.confirm(self, hint: FoldHint, guess: Packet) -> Bool {
  if hint.next is not none and hint.kept.size + 1 < @level_folds { return false }
  accepted = Packet.of(hint.folds())
  all_spots().all(spot => guess.makes(spot, accepted.holes(spot)))
}

// Whether a hint would keep just the folds that this one did, unless it accepts them all.
fn Clues.lead_back_to(self, hint: FoldHint, folds: [Fold]) -> Bool {
  if not folds.starts_with(hint.kept) { return false }
  for count in hint.kept.size + 1..=folds.size {
    is_accepted_if_on_track = count == folds.size and count >= @level_folds
    if not (is_accepted_if_on_track or @rule_out(folds[..count])) { return false }
  }

  true
}

// Whether these folds are known to be off track.
pub fn Clues.rule_out(self, folds: [Fold]) -> Bool {
  if @dropped.has(folds) { return true }

  // Past the level's number, folds that begin off track may yet be accepted.
  if folds.size <= @level_folds and @dropped.any(start => folds.starts_with(start)) { return true }
  packet = Packet.of(folds)
  has_none_to_spare = folds.size >= @level_folds
  @punches.any(punch => spoils(packet, punch) or (has_none_to_spare and not punch.fits(packet)))
}

// Whether one of the punch's dots is on a crease, or on paper without one. No fold can undo that.
fn spoils(packet: Packet, punch: Punch) -> Bool {
  packet.cells.any(
    dot => punch.holes.has(dot.home)
      and (dot.is_creased
        or packet.cells.any(cell => cell.place == dot.place and not punch.holes.has(cell.home)))
  )
}
