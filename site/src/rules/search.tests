import ./game { Game }
import ./helpers { Choice, as_folds, chosen, pick, six_folds_for_7736 }
import ./puzzle { Level, Puzzle }

fn sheet_of(puzzle: Puzzle) -> Packet { Game(puzzle).after([:give_up]).practice }

fn hint_for(level: Level, number: Int, folds: [Fold]) -> FoldHint {
  fold_hint(sheet_of(Puzzle { level, number }), Packet.of(folds))
}

test "a start that isn't the envelope's own is kept" {
  folds = as_folds([(:right, 5), (:up, -7)])
  expect hint_for(:note, 1, folds) == FoldHint { kept: folds[..1], next: as_folds([(:up, -6)])[0] }
}

test "folds of the sheet are dropped if they can't be finished in that order" {
  expect hint_for(:letter, 1, as_folds([(:right, 6), (:up, -7)]))
    == FoldHint { kept: [], next: as_folds([(:up_left, -20)])[0] }
}

test "accepted folds are kept, even if they're more than the level's" {
  six = six_folds_for_7736
  spoiler = Packet.of(six).possible_folds(:up).last() else panic("it can't be folded up")
  expect hint_for(:riddle, 7736, six + [spoiler]) == FoldHint { kept: six, next: none }
}

// The model tries every fold, and knows nothing of where the cells have to go.
fn every_fold(packet: Packet) -> List<Fold> {
  Direction.all.flat_map(toward => packet.possible_folds(toward))
}

fn finishes_within(sheet: Packet, packet: Packet, more: Int) -> Bool {
  sheet.cells.all(
    cell => sheet.is_crease(cell.place) or packet.holes(cell.place) == sheet.holes(cell.place)
  ) and sheet.differences(packet).is_empty()
    or (more > 0 and every_fold(packet).any(fold => leads_to_the_end(sheet, packet, fold, more)))
}

fn leads_to_the_end(sheet: Packet, take packet: Packet, fold: Fold, more: Int) -> Bool {
  packet.fold(fold) and finishes_within(sheet, packet, more - 1)
}

fn hint_by_trying_all(sheet: Packet, folds: [Fold]) -> FoldHint {
  packet = Packet.of(folds)
  if finishes_within(sheet, packet, 0) { return FoldHint { kept: folds, next: none } }
  for more in 1..=sheet.folds.size - folds.size {
    next = every_fold(packet).first_where(fold => leads_to_the_end(sheet, packet, fold, more))
    if next is not none { return FoldHint { kept: folds, next } }
  }

  hint_by_trying_all(sheet, folds[..folds.size - 1])
}

// A player's fold is one of the envelope's own, in any order, or any other.
type Attempt = own(u8) | other(Choice)
type Attempts = List<Attempt> where it.size <= 4

// The player begins well, since the model would take too long over more than two folds.
test "a hint is the one that trying every fold finds" (puzzle: Puzzle, attempts: Attempts) {
  set_time_limit(120s)
  sheet = sheet_of(puzzle)
  var guess = Packet.of(sheet.folds[..sheet.folds.size - 2])
  for attempt in attempts {
    next = match attempt {
      :own(index) => pick(sheet.folds.filter(fold => guess.can_fold(fold)), index)
      :other(choice) => chosen(choice, guess)
    }

    if next is some(fold) { guess.fold(fold) }
  }

  expect fold_hint(sheet, guess) == hint_by_trying_all(sheet, guess.folds)
}
