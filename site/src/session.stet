// The game that's being played, and what the page is saying about it.
import ./rules/cutting { Cut }
import ./rules/game { Game, Move, Reply }
import ./rules/geometry { Spot }
import ./rules/puzzle { Puzzle }
import ./words { Notice }

pub var game = Game(Puzzle { level: :note, number: 1 })

var news: Notice? = none
pub live notice = @news else words.prompt(@game)

// The position of the punch that's picked out on every board.
pub var spotlight: Int? = none

fn play(move: Move) -> Reply { @game.play(move) }

pub fn punch(spot: Spot) {
  :punched(punched) = play(:punch(spot)) else return
  @news = words.after_punch(@game, spot, punched)
  @spotlight = if punched == :repeated { @game.envelope.find_punch(spot) } else { none }
}

pub fn change_folds(move: Move) {
  if play(move) == :done { @news = none }
}

pub fn check() {
  :checked(verdict) = play(:check) else return
  @news = words.after_check(@game, verdict)
  @spotlight = match verdict {
    :accepted => none
    :contradicted(index) => index
    :disproved => @game.envelope.punches.size - 1
  }
}

pub fn give_up() {
  if play(:give_up) == :done { @news = none }
}

pub fn cut(wanted: Cut) {
  @news = if play(:cut(wanted)) == :done {
    none
  } else {
    words.after_refused_cut(@game, wanted.spot)
  }
}

pub fn mend_all() {
  if play(:mend_all) == :done { @news = none }
}

// Returns whether the snowflake is the one that was requested.
pub fn hand_in() -> Bool {
  _ = play(:hand_in)
  is_right = @game.stage == :finished
  @news = if is_right { none } else { words.after_wrong_flake(@game) }
  is_right
}

pub fn clear_news() { @news = none }

pub fn toggle_spotlight(index: Int) {
  @spotlight = if @spotlight == index { none } else { index }
}

pub fn is_dimmed(index: Int) -> Bool { @spotlight is some(lit) and lit != index }
