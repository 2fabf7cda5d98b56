// Plays puzzles to the end, and checks that they're still the ones that were published.
import codec
import cores
import sha256
import ../site/src/rules/cutting { Cut, CutHint, die_at }
import ../site/src/rules/game { Game }
import ../site/src/rules/geometry { spot_name }
import ../site/src/rules/puzzle { Level, Number, Puzzle }

// Opens the envelope, and cuts the snowflake by copying the request, as a player would.
fn played(puzzle: Puzzle) -> Game {
  var game = Game(puzzle).after([:give_up])
  for hole in game.request() {
    spot = game.practice.place_of(hole.spot)
    cut = Cut { spot, die: die_at(game.practice, hole.spot, hole.die) }
    if not game.cuts.has(cut) { game.play(:cut(cut)) }
  }

  game.after([:hand_in])
}

// Does only what the hints say, from a flat sheet to the snowflake.
fn played_by_hints(puzzle: Puzzle) -> Game {
  var game = Game(puzzle)

  // There are at most five folds, a check, eleven cuts, and being told to open it out.
  for _ in 0..18 {
    match game.play(:hint) {
      :fold_hint(_) => game.play(:follow(game.fold_hints.size - 1))
      :cut_hint(CutHint { spot, die: some(die) }) => game.play(:cut(Cut { spot, die }))
      :cuts_are_right => game.play(:hand_in)
      else => {}
    }
  }

  game
}

// All that a link or a saved game takes for granted about its puzzle.
fn description(puzzle: Puzzle) -> Text {
  game = played(puzzle)
  request = game.request()
  if game.stage != :finished or game.cuts.size != game.cuts_needed() {
    panic("{puzzle.title()} can't be cut in as many cuts as it says")
  }

  if played_by_hints(puzzle).stage != :finished {
    panic("{puzzle.title()} can't be finished by hints")
  }

  if not (40 <= request.size <= 56) { panic("{puzzle.title()} asks for {request.size} holes") }
  folds = game.practice.folds.map(fold => "{fold.toward.name} {fold.line}")
  holes = request.map(hole => "{spot_name(hole.spot)} {hole.die.name}")
  "{puzzle.code()}: {folds.join(", ")}; {holes.join(", ")}\n"
}

fn fingerprint(level: Level, numbers: [Number]) -> Text {
  descriptions = cores.map(numbers, number => description(Puzzle { level, number }))
  codec.hex(sha256.sha256(descriptions.join(""))[..8])
}

// Returns a script's exit code. `published` has a fingerprint for each level. Don't just paste in a
// new one: old links would open other envelopes, and saved games would come unsolved.
pub fn run(numbers: [Number], published: [Str; 4]) -> u8 {
  var exit_code: u8 = 0
  for i, level in Level.all {
    found = fingerprint(level, numbers)
    if found == published[i] {
      Console.print("{level.title}: {numbers.size} puzzles were finished, and none has changed.")
    } else {
      Console.print("{level.title} has changed. Its fingerprint is now {found}.")
      exit_code = 1
    }
  }

  exit_code
}
