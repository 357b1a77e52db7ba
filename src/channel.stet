// The table as a binary symmetric channel: either knock is as easily misheard as the other.
import random

// Which side of the median the ghost means.
pub type Knock = low | high

// How many knocks in a hundred are misheard. At 50, nothing would get through.
pub type Noise = Int where 0 <= it <= 49

pub fn hear(knock: Knock, noise: Noise, edit rng: random.Rng) -> Knock {
  // One draw in a hundred decides it, whichever knock was meant.
  claim random.Rng.below.calls.size == 1
  claim last random.Rng.below(_, 100) returned draw and (result != knock) == (draw < noise)

  is_misheard = rng.below(100) < noise
  Knock.all[Int(knock) ^ Int(is_misheard)]
}

// The most bits that a knock can carry reliably, by Shannon's formula.
pub fn capacity(noise: Noise) -> F64 {
  if noise == 0 { return 1.0 }
  wrong = F64(noise) / 100.0
  right = 1.0 - wrong
  1.0 + wrong * wrong.log2() + right * right.log2()
}
