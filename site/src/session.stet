// The game that's being played. Every move goes through `play`, which saves it.
import ./address
import ./archive
import ./collection
import ./news
import ./rules/cutting { Cut }
import ./rules/envelope { Verdict }
import ./rules/game { Game, Move, Reply }
import ./rules/geometry { Spot }
import ./rules/puzzle { Puzzle }
import ./words { Notice }

pub var game = restored(address.puzzle else archive.latest())
var moves = archive.moves(@game.puzzle)

// This counts the times that the game has been swapped for another, so that hands can let go of it.
pub var swaps = 0

pub fn restored(puzzle: Puzzle) -> Game { Game(puzzle).after(archive.moves(puzzle)) }

fn swap_to(puzzle: Puzzle) {
  @game = restored(puzzle)
  @moves = archive.moves(puzzle)
  news.forget()
  @swaps += 1
}

// The archive calls this whenever it has read the games again.
pub fn follow_other_tab() {
  // Unsaved moves that another tab has overtaken stay on show, until a press says what happened.
  if archive.moves(@game.puzzle) != @moves and not archive.is_overtaken(@game.puzzle) {
    swap_to(@game.puzzle)
  }
}

task follow_address {
  restart on address.puzzle

  puzzle = address.puzzle else return address.correct_to(@game.puzzle)
  archive.visit(puzzle)
  if puzzle != @game.puzzle { swap_to(puzzle) }
}

// Returns none if another tab has played on without this one hearing of it. The move was meant for
// a game that's gone, so it's dropped, and the saved game takes its place.
fn play(move: Move) -> Reply? {
  var next = @game
  reply = next.play(move)
  if reply == :not_allowed { return reply }

  // A hint that changes nothing is left out, or every visit would have to search for it again.
  played = if move == :hint and next == @game { @moves } else { @moves + [move] }

  // Saving may run follow_other_tab, so the game stays as it was until that's over.
  if archive.record(next.puzzle, played) {
    @game = next
    @moves = played
    return reply
  }

  swap_to(next.puzzle)
  news.tell(words.after_falling_behind())
  none
}

pub fn punch(spot: Spot) {
  some(:punched(punched)) = play(:punch(spot)) else return
  news.tell(words.after_punch(@game, spot, punched))
  news.pick_out(if punched == :repeated { @game.envelope.find_punch(spot) } else { none })
}

pub fn change_folds(move: Move) {
  if play(move) == :done { news.change_subject(none) }
}

pub fn check() {
  if play(:check) is some(:checked(verdict)) { announce(verdict) }
}

fn announce(verdict: Verdict) {
  news.tell(words.after_check(@game, verdict))
  if verdict == :accepted { Window.focus("request") }
  news.pick_out(match verdict {
    :accepted => none
    :contradicted(index) => index
    :disproved => @game.envelope.punches.size - 1
  })
}

pub fn hint() {
  match play(:hint) {
    some(:checked(verdict)) => announce(verdict)
    some(:fold_hint(given)) => news.change_subject(Notice { text: words.describe_fold_hint(given) })
    some(:cut_hint(given)) => news.change_subject(Notice { text: words.describe_cut_hint(given) })
    some(:cuts_are_right) => news.change_subject(words.when_cuts_are_right())
    else => {}
  }
}

pub fn give_up() {
  if play(:give_up) == :done { news.tell(none) }
}

pub fn cut(wanted: Cut) {
  reply = play(:cut(wanted)) else return
  news.tell(if reply == :done { none } else { words.after_refused_cut(@game, wanted.spot) })
}

pub fn mend_all() {
  if play(:mend_all) == :done { news.tell(none) }
}

pub fn hand_in() {
  reply = play(:hand_in) else return
  if reply != :done {
    news.tell(words.after_wrong_flake(@game))
    return
  }

  collection.hang(@game)
  news.tell(none)
}
