// The hands at the snowflake: the die that's picked up, and whether the sheet has been opened.
import ./folding
import ./news
import ./rules/cutting { Cut, Die }
import ./rules/geometry { Spot }
import ./session

pub const ms_per_fold = 800.0

pub var die = Die.round

// Whether the player has opened the sheet since coming to this game.
pub var has_opened = false

pub live is_open = @has_opened or session.game.stage == :finished

// The verdict waits until the last flap has come down.
pub live is_opening = @is_open and folding.animate.running
pub live shows_verdict = @is_open and not @is_opening

live folds = session.game.practice.folds

pub fn pick_up(picked: Die) { @die = picked }

pub fn cut(spot: Spot) { session.cut(Cut { spot, die: @die }) }

pub fn open_sheet() {
  @has_opened = true
  session.hand_in()
  folding.animate(@folds, F64(@folds.size), 0.0, ms_per_fold)
}

pub fn fold_up() {
  @has_opened = false
  news.tell(none)
  folding.animate(@folds, 0.0, F64(@folds.size), ms_per_fold / 2.0)
}

task fold_up_on_swap {
  restart on session.swaps

  @has_opened = false
}
