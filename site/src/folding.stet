// The hands at the practice sheet: the fold that's being aimed, and the pose that's on show.
import ./drawing/drag { fold_for_drag }
import ./drawing/pose { Pose, Vector }
import ./rules/game { Move }
import ./rules/geometry { Direction, Fold, Spot }
import ./rules/packet { Packet }
import ./session

// A flap that's being aimed hovers this far through its fold.
const hover = 0.9

// The pointer that's dragging the paper, and where it took hold.
data Grip { pointer: Int, at: Vector }

pub var aim: Fold? = none
var grip: Grip? = none
var frame = Pose { folds: [] }

// Whether the player has punched since the aim last changed.
pub var has_just_punched = false

live made = session.game.practice.folds

// The practice sheet as it would be if the fold that's being aimed were made.
pub live trial = if @aim is some(fold) { Packet.of(@made + [fold]) } else { session.game.practice }

pub live pose = if @aim is not none {
  Pose { folds: @trial.folds, progress: hover }
} else if animate.running {
  @frame
} else {
  Pose { folds: @made }
}

// Plays these folds from one amount to another. The game has already moved on, so this is only for
// show, and can be cut short at any time.
pub action animate(folds: List<Fold>, from: F64, to: F64, ms_per_fold: F64) {
  restart if running

  if Window.matches_media("(prefers-reduced-motion: reduce)") { return }
  @frame = Pose.partway(folds, from)
  duration = (to - from).abs() * ms_per_fold
  start = await Window.next_frame()
  loop {
    elapsed = await Window.next_frame() - start
    if elapsed >= duration { return }
    @frame = Pose.partway(folds, from + (to - from) * elapsed / duration)
  }
}

pub fn punch(spot: Spot) {
  session.punch(spot)
  @has_just_punched = true
}

pub fn aim_at(fold: Fold?) {
  if fold != @aim { @has_just_punched = false }
  @aim = fold
}

// Begins with the largest flap, since that's most often the one that's wanted.
pub fn aim_toward(toward: Direction) {
  largest = session.game.practice.possible_folds(toward).last()
  aim_at(if @aim?.toward == toward { none } else { largest })
}

pub fn let_go() {
  @aim = none
  @grip = none
}

pub fn finish_fold() {
  aimed = @aim
  let_go()
  fold = aimed else return
  session.change_folds(:fold(fold))
  animate(@made, F64(@made.size - 1) + hover, F64(@made.size), 900.0)
}

// A fold that's being aimed counts as the last one.
pub fn unfold() {
  if @aim is none { open_up(:unfold, 420.0) } else { let_go() }
}

pub fn flatten() { open_up(:flatten, 220.0) }

// Sets the sheet as the hint at `index` says, and shows the last of its folds being made.
pub fn follow_hint(index: Int) {
  let_go()
  session.change_folds(:follow(index))

  // On a phone, a long list of hints pushes the sheet out of sight.
  Window.scroll_into_view("practice-sheet")
  animate(@made, F64(@made.size - 1), F64(@made.size), 800.0)
}

fn open_up(move: Move, ms_per_fold: F64) {
  let_go()
  before = @made
  session.change_folds(move)
  animate(before, F64(before.size), F64(@made.size), ms_per_fold)
}

pub fn take_hold(pointer: Int, at: Vector) {
  if @grip is some(held) and held.pointer != pointer { return }
  @aim = none
  @grip = Grip { pointer, at }
}

pub fn drag(pointer: Int, to: Vector) {
  if @grip is some(held) and held.pointer == pointer {
    aim_at(fold_for_drag(session.game.practice, held.at, to))
  }
}

pub fn release(pointer: Int) {
  if @grip?.pointer == pointer { finish_fold() }
}

// A button that's let go in another window is never reported.
task drop_on_blur {
  loop {
    await Window.wait_for(["blur"])
    if @grip is not none { let_go() }
  }
}

task drop_on_swap {
  restart on session.swaps

  let_go()
  animate.stop()
}
