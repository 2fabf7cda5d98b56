// One puzzle, played from start to finish. Everything that a player does is a Move.
import ./clues { Clues, a_repeat_is_promised, promises_are_kept }
import ./cutting { Cut, CutHint, cut_hint, opened }
import ./envelope { Envelope, Punched, Verdict }
import ./geometry { Fold, Spot }
import ./hint_model { is_good_advice, is_longest_start, is_on_track }
import ./hint_proofs { only_one_fold_is_best }
import ./move_model {
  charges_fairly, cuts_as_asked, folds_as_asked, hints_at_cuts, hints_at_folds, keeps_to_the_stages,
  punches_as_asked,
}
import ./packet { Packet }
import ./puzzle { Puzzle }
import ./request_model {
  has_no_spot_twice, holes_left, is_snowflake, make_a_plain_snowflake, make_a_snowflake,
}
import ./request_proofs {
  a_spot_has_one_hole, order_does_not_matter, same_holes_sort_alike,
  plain_cuts_suit_any_accepted_folds,
}
import ./search { FoldHint }
import ./snowflake

pub type Stage = deducing | cutting | finished

pub type Move =
  | punch(Spot)
  | fold(Fold)
  | unfold
  | flatten
  | check
  | give_up
  | cut(Cut)
  | mend_all
  | hand_in
  | hint
  // This has the hint's position in `fold_hints`.
  | follow(Int)

pub type Reply =
  | punched(Punched)
  | checked(Verdict)
  | fold_hint(FoldHint)
  | cut_hint(CutHint)
  | cuts_are_right
  | done
  | not_allowed

pub type Game {
  pub readonly puzzle: Puzzle,
  pub readonly envelope: Envelope,
  pub readonly practice: Packet,
  pub readonly stage: Stage = :deducing,
  pub readonly has_given_up: Bool = false,
  // The cuts that make the requested snowflake. They'd give the folds away, so they're only chosen
  // once those are known.
  solution: List<Cut> = [],
  // These are requested instead if the designer finds no snowflake in the player's folds.
  spare: List<Cut>,
  pub readonly cuts: List<Cut> = [],
  pub readonly fold_hints: List<FoldHint> = [],
  pub readonly cut_hints: List<CutHint> = [],
  // Starts of the player's folds that a hint has shown to be off track, by keeping fewer.
  dropped: List<List<Fold>> = [],
}
  claim identical(@envelope.sheet(), @puzzle.secret().sheet)
  claim @envelope.sheet().folds.size == @puzzle.level.folds
  claim make_a_plain_snowflake(@envelope.sheet(), @spare)
  // Nobody gets to the snowflake with the wrong folds.
  claim @stage == :deducing or @envelope.accepts(@practice)
  // Whichever folds were accepted, they're asked for a full, symmetrical snowflake that they can
  // make.
  claim if @stage == :deducing {
    @solution.is_empty()
  } else {
    make_a_snowflake(@practice, @solution)
  }
  // Every cut goes through paper, and none is on a crease.
  claim every cut in @cuts {
    @stage != :deducing and not @practice.holes(cut.spot).is_empty()
  }
  claim has_no_spot_twice(@cuts)
  // Every hint is true, and none is listed or paid for twice.
  claim every hint in @fold_hints {
    is_good_advice(@envelope.sheet().folds, hint.kept, hint.next)
  }
  claim every hint in @cut_hints { @stage != :deducing and hint.is_true_to(@solution) }
  claim @fold_hints.all_distinct(hint => hint.kept) and @cut_hints.all_distinct(hint => hint.spot)
  claim every start in @dropped { not is_on_track(@envelope.sheet().folds, start) }

// Whether all that a view can read of two games is the same, apart from their puzzles' numbers.
pub spec fn Game.looks_like(self, other: Game) -> Bool {
  // A new field won't compile until it's named here. Unless it's private, compare it below, so that
  // secrecy.stet has to prove that it tells nothing.
  Game {
    puzzle,
    envelope,
    practice,
    stage,
    has_given_up,
    cuts,
    fold_hints,
    cut_hints,
    dropped,
    solution: _,
    spare: _,
  } = self

  puzzle.level == other.puzzle.level
    and envelope.looks_like(other.envelope)
    and practice == other.practice
    and stage == other.stage
    and has_given_up == other.has_given_up
    and cuts == other.cuts
    and fold_hints == other.fold_hints
    and cut_hints == other.cut_hints
    and dropped == other.dropped
}

// This lets other files' claims name the cuts. No code can call it.
pub spec fn Game.wanted_cuts(self) -> [Cut] { @solution }

pub fn Game.new(puzzle: Puzzle) -> Game {
  claim result.puzzle == puzzle and result.stage == :deducing and not result.has_given_up
  claim result.envelope.cost() == 0 and result.practice.folds.is_empty()

  secret = puzzle.secret()
  Game {
    puzzle,
    envelope: Envelope.sealed(secret.sheet),
    practice: Packet.flat(),
    spare: secret.plain_cuts,
  }
}

// The holes of the requested snowflake.
pub fn Game.request(self) -> List<Cut> {
  claim if @stage == :deducing { result.is_empty() } else { is_snowflake(result) }
  claim is_permutation(result, holes_left(@practice, @solution))

  holes = opened(@practice, @solution)
  proof if @stage != :deducing {
    order_does_not_matter(holes_left(@practice, @solution), holes)
  }

  holes
}

pub fn Game.cuts_needed(self) -> Int { @solution.size }

// The holes that the player's own cuts have made.
pub fn Game.flake(self) -> List<Cut> {
  claim is_permutation(result, holes_left(@practice, @cuts))

  opened(@practice, @cuts)
}

pub fn Game.play(edit self, move: Move) -> ignorable Reply {
  // It's still the same puzzle, and so the same sheet.
  claim @puzzle == old @puzzle
  claim if result == :not_allowed { identical(self, old self) }

  // move_model.stet spells these out.
  claim keeps_to_the_stages(old self, move, result, self)
  claim charges_fairly(old self, move, result, self)
  claim punches_as_asked(old self, move, result, self)
  claim folds_as_asked(old self, move, self)
  claim cuts_as_asked(old self, move, self)
  claim hints_at_folds(old self, move, result, self)
  claim hints_at_cuts(old self, move, result, self)

  match @stage {
    :deducing => @deduce(move)
    :cutting => @cut_out(move)
    :finished => :not_allowed
  }
}

fn Game.deduce(edit self, move: Move) -> Reply {
  require @stage == :deducing

  match move {
    :punch(spot) => return :punched(@envelope.punch(spot))
    :fold(fold) => if not @practice.fold(fold) { return :not_allowed }
    :unfold if not @practice.folds.is_empty() => {
      @practice = Packet.of(@practice.folds[..@practice.folds.size - 1])
    }
    :flatten => @practice = Packet.flat()
    :check => return @check()
    :hint => return @hint_at_folds()
    :follow(index) if @fold_hints.get(index) is some(hint) => @practice = Packet.of(hint.folds())
    :give_up => {
      @practice = @envelope.tear_open()
      @has_given_up = true
      @begin_cutting()
    }
    else => return :not_allowed
  }

  :done
}

fn Game.check(edit self) -> Reply {
  require @stage == :deducing

  verdict = @envelope.check(@practice)
  if verdict == :accepted { @begin_cutting() }
  :checked(verdict)
}

fn Game.hint_at_folds(edit self) -> Reply {
  require @stage == :deducing
  claim if @stage == :deducing { @is_hint_free() }

  hint = @envelope.advise(@practice, @fold_hints)
  if hint.next is none and hint.kept == @practice.folds { return @check() }
  prove every earlier in @fold_hints {
    if earlier.kept == hint.kept { earlier == hint }
  } by {
    only_one_fold_is_best(@envelope.sheet().folds, hint.kept, earlier.next, hint.next)
  }

  if not @fold_hints.has(hint) { @fold_hints.push(hint) }

  // A hint that changes the game is saved, and searched for at every visit. So nothing is noted on
  // the last star, when any hint is free.
  if @stars() > 1 {
    news = @clues().newly_dropped(hint, @practice.folds)
    @dropped.append(news)
    proof a_repeat_is_promised(@clues(), @practice, hint)
  }

  :fold_hint(hint)
}

// The snowflake is designed on the player's own packet, so it can be cut from whichever folds were
// accepted.
fn Game.begin_cutting(edit self) {
  proved require @stage == :deducing and @envelope.accepts(@practice)

  proof plain_cuts_suit_any_accepted_folds(@envelope.sheet(), @practice, @spare)
  @solution = snowflake.design(@practice, @puzzle.number, @spare)
  @stage = :cutting
}

fn Game.cut_out(edit self, move: Move) -> Reply {
  require @stage == :cutting

  match move {
    // A new shape replaces the one that was there, and the same shape again mends the hole.
    :cut(cut) if not @practice.holes(cut.spot).is_empty() => {
      is_mending = @cuts.has(cut)
      @cuts.retain(other => other.spot != cut.spot)
      if not is_mending { @cuts.push(cut) }
    }
    :mend_all => @cuts.clear()
    :hint => {
      hint = cut_hint(@cuts, @solution) else return :cuts_are_right
      if not @cut_hints.has(hint) { @cut_hints.push(hint) }
      return :cut_hint(hint)
    }
    :hand_in if @is_as_requested() => @stage = :finished
    else => return :not_allowed
  }

  :done
}

fn Game.is_as_requested(self) -> Bool {
  claim result == is_permutation(holes_left(@practice, @cuts), holes_left(@practice, @solution))

  (made, wanted) = (opened(@practice, @cuts), opened(@practice, @solution))
  proof a_spot_has_one_hole(@practice, @cuts)
  proof if is_permutation(made, wanted) { same_holes_sort_alike(made, wanted) }
  made == wanted
}

pub fn Game.after(take self, moves: [Move]) -> Game {
  claim result.puzzle == @puzzle and result.envelope.punches.starts_with(@envelope.punches)

  for move in moves { @play(move) }
  self
}

pub fn Game.hints_taken(self) -> Int { @fold_hints.size + @cut_hints.size }

// A promise that Hint won't cost a star now. While folding, it may be free without the promise.
pub fn Game.is_hint_free(self) -> Bool {
  claim if @stars() <= 1 { result }
  claim if result and @stars() > 1 and @stage == :deducing {
    @envelope.accepts(@practice)
      or @fold_hints.any(
        hint => is_longest_start(@envelope.sheet().folds, @practice.folds, hint.kept)
      )
  }

  proof promises_are_kept(@clues(), @envelope.sheet(), @practice)
  if @stars() <= 1 { return true }
  if @stage == :deducing { return @clues().promise_free_hint(@practice) }

  // The request is on show by now, so an exact answer gives nothing away.
  hint = cut_hint(@cuts, @solution) else return true
  @cut_hints.has(hint)
}

fn Game.clues(self) -> Clues {
  Clues {
    level_folds: @puzzle.level.folds,
    punches: @envelope.punches,
    hints: @fold_hints,
    dropped: @dropped,
  }
}

// The stars that the game has earned, or would earn if it were solved now.
pub fn Game.stars(self) -> Int {
  spec over_par = @envelope.punches.size + @envelope.wrong_guesses - (@puzzle.level.folds + 1)
  spec hints = @fold_hints.size + @cut_hints.size
  claim 0 <= result <= 3
  claim (result == 0) == @has_given_up
  claim (result == 3) == (not @has_given_up and over_par <= 0 and hints == 0)
  claim (result == 2)
    == (not @has_given_up
      and ((1 <= over_par <= 3 and hints == 0) or (over_par <= 0 and hints == 1)))

  if @has_given_up { return 0 }
  max(stars_for(@envelope.cost() - @puzzle.level.par) - @hints_taken(), 1)
}

table stars_for(over_par: Int) -> Int {
  ..=0  => 3
  1..=3 => 2
  else  => 1
}
