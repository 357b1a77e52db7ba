// The table as a binary symmetric channel: either knock is as easily misheard as the other.
import random

// Which side of the median the ghost means.
pub type Knock = low | high

// How many knocks in a hundred are misheard.
pub type Noise = Int
  where 0 <= it <= 100, "must be 0 to 100", it != 50, "can't be 50, at which nothing gets through"

// How many knocks in a hundred mislead sitters who know the noise.
pub type ErrorRate = Int where 0 <= it <= 49

pub fn hear(knock: Knock, noise: Noise, edit rng: random.Rng) -> Knock {
  // One draw in a hundred decides it, whichever knock was meant.
  claim random.Rng.below.calls.size == 1
  claim last random.Rng.below(_, 100) returned draw and (result != knock) == (draw < noise)

  is_misheard = rng.below(100) < noise
  Knock.all[Int(knock) ^ Int(is_misheard)]
}

// One knock, as the ghost meant it and as the sitters heard it.
pub data Turn { meant: Knock, heard: Knock }

// It's a function so that claims can count its answers.
pub fn Turn.is_misheard(self) -> Bool {
  claim result == (@heard != @meant)

  @heard != @meant
}

pub spec fn is_latest(turn: Turn) -> Bool {
  last hear(meant, _, _) returned heard and turn.meant == meant and turn.heard == heard
}

pub spec fn mishearings() -> Int { Turn.is_misheard.calls.count(call => call.result == true) }

// The knock that was more likely meant. Above 50 the table is a liar, so it's the other one.
pub fn interpret(heard: Knock, noise: Noise) -> Knock {
  claim (result == heard) == (noise < 50)

  Knock.all[Int(heard) ^ Int(noise > 50)]
}

// A liar only misleads when it tells the truth.
pub fn error_rate(noise: Noise) -> ErrorRate {
  claim result == if noise < 50 { noise } else { 100 - noise }

  min(noise, 100 - noise)
}

// The most bits that a knock can carry reliably, by Shannon's formula.
pub fn capacity(noise: Noise) -> F64 {
  if error_rate(noise) == 0 { return 1.0 }
  wrong = F64(error_rate(noise)) / 100.0
  right = 1.0 - wrong
  1.0 + wrong * wrong.log2() + right * right.log2()
}
