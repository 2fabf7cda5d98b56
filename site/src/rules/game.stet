// One puzzle, played from start to finish. Everything that a player does is a Move.
import ./envelope { Envelope, Punched, Verdict }
import ./geometry { Fold, Spot }
import ./packet { Packet }
import ./puzzle { Puzzle }

pub type Stage = deducing | cutting

pub type Move = punch(Spot) | fold(Fold) | unfold | flatten | check | give_up

pub type Reply = punched(Punched) | checked(Verdict) | done | not_allowed

pub type Game {
  pub readonly puzzle: Puzzle,
  pub readonly envelope: Envelope,
  pub readonly practice: Packet,
  pub readonly stage: Stage = :deducing,
  pub readonly has_given_up: Bool = false,
}
  // Nobody gets to the snowflake with the wrong folds.
  claim @stage == :deducing or @envelope.accepts(@practice)

pub fn Game.new(puzzle: Puzzle) -> Game {
  Game { puzzle, envelope: Envelope.sealed(puzzle.secret()), practice: Packet.flat() }
}

pub fn Game.play(edit self, move: Move) -> ignorable Reply {
  claim if move == :check and old @stage == :deducing {
    (@stage == :cutting) == old @envelope.accepts(@practice)
  }

  claim if result is not (:punched(:made) | :checked(:disproved)) {
    @envelope.cost() == old @envelope.cost()
  }

  claim if result == :not_allowed { identical(self, old self) }

  if @stage != :deducing { return :not_allowed }
  match move {
    :punch(spot) => return :punched(@envelope.punch(spot))
    :fold(fold) => if not @practice.fold(fold) { return :not_allowed }
    :unfold => {
      if @practice.folds.is_empty() { return :not_allowed }
      @practice = Packet.of(@practice.folds[..@practice.folds.size - 1])
    }
    :flatten => @practice = Packet.flat()
    :check => {
      verdict = @envelope.check(@practice)
      if verdict == :accepted { @stage = :cutting }
      return :checked(verdict)
    }
    :give_up => {
      @practice = @envelope.tear_open()
      @has_given_up = true
      @stage = :cutting
    }
  }

  :done
}

pub fn Game.after(take self, moves: [Move]) -> Game {
  for move in moves { @play(move) }
  self
}

// The stars that the game has earned, or would earn if it were solved now.
pub fn Game.stars(self) -> Int {
  if @has_given_up { 0 } else { stars_for(@envelope.cost() - @puzzle.level.par) }
}

table stars_for(over_par: Int) -> Int {
  ..=0  => 3
  1..=3 => 2
  else  => 1
}
