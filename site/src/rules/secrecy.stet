// The proof that a game tells nothing of its folds but what the player asks for. Nothing calls
// this.
import ./game { Game, Move }
import ./geometry { Spot }
import ./packet { same_holes_are_listed_alike }
import ./puzzle { Puzzle }

// All the envelopes of a level look alike to begin with.
pub fn a_new_game_tells_nothing(one: Puzzle, other: Puzzle) -> ProofOnly<Bool> {
  proved require one.level == other.level
  claim result

  (a, b) = (Game(one), Game(other))
  proof_only(a.looks_like(b))
}

// Take two unsolved games that look alike, however differently their sheets are folded. They still
// look alike after any move but a check, a hint, giving up, or a punch that their sheets answer
// differently.
pub fn a_move_tells_no_more(take a: Game, take b: Game, move: Move) -> ProofOnly<Bool> {
  proved require a.stage == :deducing
    and a.looks_like(b)
    and move is not (:check | :hint | :give_up)
  proved require if move is :punch(spot) {
    (one, other) = (a.envelope.sheet(), b.envelope.sheet())
    one.is_crease(spot) == other.is_crease(spot)
      and (every home: Spot { one.holes(spot).has(home) == other.holes(spot).has(home) })
  }

  claim result

  proof if move is :punch(spot) {
    same_holes_are_listed_alike(a.envelope.sheet(), b.envelope.sheet(), spot)
  }

  (first, second) = (a.play(move), b.play(move))
  proof_only(first == second and a.looks_like(b))
}

// A hint tells no more than its words: two games that get the same one still look alike.
pub fn a_hint_tells_no_more(take a: Game, take b: Game) -> ProofOnly<Bool> {
  proved require a.stage == :deducing and a.looks_like(b)
  claim result

  (first, second) = (a.play(:hint), b.play(:hint))
  proof_only(first != second or first == :checked(:accepted) or a.looks_like(b))
}

// The functions that package.stet lets views call add nothing to that.
pub proof fn asking_tells_no_more(a: Game, b: Game) {
  require a.stage == :deducing and a.looks_like(b)
  claim a.request() == b.request()
  claim a.cuts_needed() == b.cuts_needed()
  claim a.flake() == b.flake()
  claim a.hints_taken() == b.hints_taken()
  claim a.is_hint_free() == b.is_hint_free()
  claim a.stars() == b.stars()
  claim a.envelope.cost() == b.envelope.cost()
}
