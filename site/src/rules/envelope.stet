// The sealed envelope, and all that the player has learned from it. Its sheet is private to this
// file, and package.stet lets only the game ask about it.
import ./geometry { Spot }
import ./hint_model { is_good_advice, is_longest_start }
import ./hint_proofs { accepted_is_the_same_holes }
import ./packet { Packet, gives_same_holes }
import ./search { FoldHint, fold_hint }

// A miss is a punch with no holes.
pub data Punch { spot: Spot, holes: List<Spot> }

pub fn Punch.fits(self, guess: Packet) -> Bool {
  claim result == (every home: Spot { guess.holes(@spot).has(home) == @holes.has(home) })

  guess.makes(@spot, @holes)
}

pub type Envelope {
  secret: Packet,
  pub readonly punches: List<Punch>,
  // The spots at which a punch was refused.
  pub readonly creases: List<Spot>,
  pub readonly wrong_guesses: Size,
}
  // The evidence never lies, and no spot is paid for twice.
  claim every punch in @punches {
    not @secret.is_crease(punch.spot) and punch.holes == @secret.holes(punch.spot)
  }
  claim every spot in @creases { @secret.is_crease(spot) }
  claim every i in 0..@punches.size {
    every j in 0..i { @punches[i].spot != @punches[j].spot }
  }
  // The sheet is never swapped, and nothing that was learned or paid for is lost.
  claim every method {
    identical(@secret, old @secret)
      and @punches.starts_with(old @punches)
      and @creases.starts_with(old @creases)
      and @wrong_guesses >= old @wrong_guesses
  }

// This lets other files' claims name the sheet. No code can call it.
pub spec fn Envelope.sheet(self) -> Packet { @secret }

// As in Game.looks_like, this has to name every field, and compare each that isn't private.
pub spec fn Envelope.looks_like(self, other: Envelope) -> Bool {
  Envelope { punches, creases, wrong_guesses, secret: _ } = self
  punches == other.punches and creases == other.creases and wrong_guesses == other.wrong_guesses
}

pub fn Envelope.sealed(take secret: Packet) -> Envelope {
  claim identical(result.secret, secret) and result.cost() == 0

  Envelope { secret, punches: [], creases: [], wrong_guesses: 0 }
}

// A wrong guess comes with a punch, so it costs two in all.
pub fn Envelope.cost(self) -> Int { @punches.size + @wrong_guesses }

pub fn Envelope.find_punch(self, spot: Spot) -> Int? {
  @punches.find_where(punch => punch.spot == spot)
}

pub type Punched = made | on_crease | repeated

pub fn Envelope.punch(edit self, spot: Spot) -> Punched {
  claim (result == :on_crease) == @secret.is_crease(spot)
  claim (result == :on_crease) == @creases.has(spot)
  claim (result == :repeated) == (old @punches).any(punch => punch.spot == spot)
  claim @cost() == old @cost() + (if result == :made { 1 } else { 0 })
  claim if result == :made {
    @punches.size == old @punches.size + 1
      and @punches[..@punches.size - 1] == old @punches
      and @punches[@punches.size - 1].spot == spot
  } else {
    @punches == old @punches
  }

  if @secret.is_crease(spot) {
    if not @creases.has(spot) { @creases.push(spot) }
    return :on_crease
  }

  if @find_punch(spot) is not none { return :repeated }
  @punches.push(Punch { spot, holes: @secret.holes(spot) })
  :made
}

// `contradicted` has the position of an earlier punch that the guess doesn't explain. `disproved`
// means that the envelope has just been punched where the guess goes wrong.
pub type Verdict = accepted | contradicted(Int) | disproved

pub spec fn Envelope.accepts(self, guess: Packet) -> Bool { gives_same_holes(@secret, guess) }

pub fn Envelope.check(edit self, guess: Packet) -> Verdict {
  claim (result == :accepted) == @accepts(guess)
  claim if result is :contradicted(i) { 0 <= i < @punches.size and not @punches[i].fits(guess) }

  // The player pays only for a guess that nothing had ruled out, and always learns why it's wrong.
  claim if result == :disproved {
    @cost() == old @cost() + 2
      and (old @punches).all(punch => punch.fits(guess))
      and @punches.any(punch => not punch.fits(guess))
  } else {
    identical(self, old self)
  }

  if @punches.find_where(punch => not punch.fits(guess)) is some(i) { return :contradicted(i) }
  differences = @secret.differences(guess)
  telling = differences.max_by(spot => @secret.holes(spot).size) else return :accepted
  _ = @punch(telling)
  @wrong_guesses += 1
  :disproved
}

// How to go on from these folds. `given` has the earlier answers.
pub fn Envelope.advise(self, guess: Packet, given: [FoldHint]) -> FoldHint {
  proved require every hint in given { is_good_advice(@secret.folds, hint.kept, hint.next) }
  claim is_longest_start(@secret.folds, guess.folds, result.kept)
  claim is_good_advice(@secret.folds, result.kept, result.next)
  claim @accepts(guess) == (result.kept == guess.folds and result.next is none)

  proof accepted_is_the_same_holes(@secret, guess)
  fold_hint(@secret, guess, given: given)
}

// The sheet itself, for a player who gives up.
pub fn Envelope.tear_open(self) -> Packet {
  claim identical(result, @secret) and @accepts(result)

  @secret
}
