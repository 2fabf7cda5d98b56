// The hands at the practice sheet: the fold that's being aimed, and the pose that's on show.
import ./drawing/pose { Pose }
import ./rules/geometry { Direction, Fold }
import ./rules/packet { Packet }
import ./session

// A flap that's being aimed hovers this far through its fold.
const hover = 0.84

pub var aim: Fold? = none

live made = session.game.practice.folds

// The practice sheet as it would be if the fold that's being aimed were made.
pub live trial = if @aim is some(fold) { Packet.of(@made + [fold]) } else { session.game.practice }

pub live pose = Pose { folds: @trial.folds, progress: if @aim is none { 1.0 } else { hover } }

pub fn aim_at(fold: Fold?) { @aim = fold }

// Begins with the largest flap, since that's most often the one that's wanted.
pub fn aim_toward(toward: Direction) {
  @aim = if @aim?.toward == toward {
    none
  } else {
    session.game.practice.possible_folds(toward).last()
  }
}

pub fn finish_fold() {
  fold = @aim.take() else return
  session.change_folds(:fold(fold))
}

pub fn unfold() {
  @aim = none
  session.change_folds(:unfold)
}

pub fn flatten() {
  @aim = none
  session.change_folds(:flatten)
}
