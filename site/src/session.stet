// The game that's being played.
import router
import storage
import ./news
import ./places
import ./rules/cutting { Cut }
import ./rules/envelope { Verdict }
import ./rules/game { Game, Move, Reply }
import ./rules/geometry { Spot }
import ./rules/puzzle { Level, Puzzle }
import ./saving { Collection, Progress }
import ./shelf { shelf }
import ./words { Notice }

const progress_key = "progress"

live progress_slot = storage.slot(progress_key, Progress.empty(), shows_notice: false)
live progress = shelf(progress_key, @progress_slot, on.catch_up: follow_other_tab())

const collection_key = "collection"

live collection_slot = storage.slot(collection_key, Collection.empty(), shows_notice: false)
live collection = shelf(collection_key, @collection_slot)

pub live keepsakes = @collection.value.keepsakes

live is_all_saved = @progress.is_saved and @collection.is_saved and places.are_saved
var is_warning_dismissed = false
pub live shows_warning = not (@is_all_saved or @is_warning_dismissed)

pub fn dismiss_warning() { @is_warning_dismissed = true }

task forget_dismissal {
  run while @is_all_saved

  @is_warning_dismissed = false
}

live addressed = Puzzle.from_code(router.query("envelope") else "")

pub var game = restored(@addressed else places.latest() else @progress.value.latest())
var moves = @progress.value.moves(@game.puzzle)

// This counts the times that the game has been swapped for another, so that hands can let go of it.
pub var swaps = 0

fn restored(puzzle: Puzzle) -> Game { Game(puzzle).after(@progress.value.moves(puzzle)) }

fn swap_to(puzzle: Puzzle) {
  @game = restored(puzzle)
  @moves = @progress.value.moves(puzzle)
  news.forget()
  @swaps += 1
}

fn follow_other_tab() {
  newest = @progress.value.moves(@game.puzzle)

  // Unsaved moves that another tab has overtaken stay on show, until a press says what happened.
  is_overtaken = not newest.starts_with(@progress.unsaved.moves(@game.puzzle))
  if newest != @moves and not is_overtaken { swap_to(@game.puzzle) }
}

pub fn address_of(puzzle: Puzzle) -> Href { "?envelope={puzzle.code()}" }

// The address always names the puzzle, so that it can be shared and Back works.
task follow_address {
  restart on @addressed

  puzzle = @addressed else return router.replace(address_of(@game.puzzle))

  @progress.catch_up()
  @progress.save_late()
  @collection.save_late()
  places.visit(puzzle)
  if puzzle != @game.puzzle { swap_to(puzzle) }
}

pub fn go_to(puzzle: Puzzle) { router.push(address_of(puzzle)) }

pub fn go_to_level(level: Level) {
  go_to(places.latest_at(level) else @progress.value.latest_at(level))
}

// Returns none if another tab has played on without this one hearing of it. The move was meant for
// a game that's gone, so it's dropped, and the saved game takes its place.
fn play(move: Move) -> Reply? {
  var next = @game
  reply = next.play(move)
  if reply == :not_allowed { return reply }

  // A hint that changes nothing is left out, or every visit would have to search for it again.
  played = if move == :hint and next == @game { @moves } else { @moves + [move] }

  // Saving may run follow_other_tab, so the game stays as it was until that's over.
  is_recorded = @progress.change(it => it.record(next.puzzle, played))
  @collection.save_late()
  places.save()
  if is_recorded {
    @game = next
    @moves = played
    if not @progress.is_saved { @is_warning_dismissed = false }
    return reply
  }

  swap_to(next.puzzle)
  news.tell(words.after_falling_behind())
  none
}

pub fn punch(spot: Spot) {
  some(:punched(punched)) = play(:punch(spot)) else return
  news.tell(words.after_punch(@game, spot, punched))
  news.pick_out(if punched == :repeated { @game.envelope.find_punch(spot) } else { none })
}

pub fn change_folds(move: Move) {
  if play(move) == :done { news.change_subject(none) }
}

pub fn check() {
  if play(:check) is some(:checked(verdict)) { announce(verdict) }
}

fn announce(verdict: Verdict) {
  news.tell(words.after_check(@game, verdict))
  if verdict == :accepted { Window.focus("request") }
  news.pick_out(match verdict {
    :accepted => none
    :contradicted(index) => index
    :disproved => @game.envelope.punches.size - 1
  })
}

pub fn hint() {
  match play(:hint) {
    some(:checked(verdict)) => announce(verdict)
    some(:fold_hint(given)) => news.change_subject(Notice { text: words.describe_fold_hint(given) })
    some(:cut_hint(given)) => news.change_subject(Notice { text: words.describe_cut_hint(given) })
    some(:cuts_are_right) => news.change_subject(words.when_cuts_are_right())
    else => {}
  }
}

pub fn give_up() {
  if play(:give_up) == :done { news.tell(none) }
}

pub fn cut(wanted: Cut) {
  reply = play(:cut(wanted)) else return
  news.tell(if reply == :done { none } else { words.after_refused_cut(@game, wanted.spot) })
}

pub fn mend_all() {
  if play(:mend_all) == :done { news.tell(none) }
}

pub fn hand_in() {
  reply = play(:hand_in) else return
  if reply != :done {
    news.tell(words.after_wrong_flake(@game))
    return
  }

  hang(@game)
  news.tell(none)
}

fn hang(take finished: Game) {
  @collection.change(it => it.add(finished))
  if not @collection.is_saved { @is_warning_dismissed = false }
}

// A game and its snowflake are saved apart, and there may have been room for only the game.
task hang_missing_snowflakes {
  // Hanging one may write over another that a second tab has just hung, so this then looks again.
  while await hang_any_missing() { await sleep(1s) }
}

fn hang_any_missing() -> Bool {
  var has_hung = false
  for puzzle in @progress.value.handed_in() {
    if @collection.value.has(puzzle) { continue }
    saved = restored(puzzle)
    if saved.stage == :finished {
      hang(saved)
      has_hung = true
    }

    // Each replay takes a moment, and there may be many.
    await sleep(1ms)
  }

  has_hung
}
