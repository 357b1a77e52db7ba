// The true chances of a majority vote, for claims. Each is out of `outcomes(knocks)`.

// Each knock draws one of 100 numbers.
pub spec fn outcomes(knocks: Int) -> Int {
  claim result >= 1

  100.power(knocks)
}

// The outcomes in which at most `most` knocks are misheard. The last is either heard well or not.
pub spec fn at_most(noise: Int, knocks: Int, most: Int) -> Int {
  decreases knocks

  if most < 0 { return 0 }
  if knocks <= 0 { return 1 }
  (100 - noise) * at_most(noise, knocks - 1, most) + noise * at_most(noise, knocks - 1, most - 1)
}

pub spec fn exactly(noise: Int, knocks: Int, misheard: Int) -> Int {
  at_most(noise, knocks, misheard) - at_most(noise, knocks, misheard - 1)
}

proof fn one_more_knock(noise: Int, knocks: Int, misheard: Int) {
  require knocks >= 0
  claim at_most(noise, knocks + 1, misheard)
    == (100 - noise) * at_most(noise, knocks, misheard)
      + noise * at_most(noise, knocks, misheard - 1)
  claim exactly(noise, knocks + 1, misheard)
    == (100 - noise) * exactly(noise, knocks, misheard)
      + noise * exactly(noise, knocks, misheard - 1)
}

// A knock is misheard at one noise as often as it's heard well at 100 minus that.
pub proof fn mirrored(noise: Int, knocks: Int, most: Int) {
  require knocks >= 0
  decreases knocks
  claim at_most(100 - noise, knocks, most)
    == outcomes(knocks) - at_most(noise, knocks, knocks - 1 - most)

  if knocks == 0 { return }
  mirrored(noise, knocks - 1, most)
  mirrored(noise, knocks - 1, most - 1)
}

// The ratio of neighboring terms of the binomial distribution.
proof fn next_term(noise: Int, knocks: Int, misheard: Int) {
  require knocks >= 0
  decreases knocks
  claim (misheard + 1) * (100 - noise) * exactly(noise, knocks, misheard + 1)
    == (knocks - misheard) * noise * exactly(noise, knocks, misheard)

  if knocks == 0 { return }
  next_term(noise, knocks - 1, misheard)
  next_term(noise, knocks - 1, misheard - 1)
}

// How a vote of 2 * `spare` + 1 knocks changes with two more.
pub proof fn two_more_knocks(noise: Int, spare: Int) {
  require spare >= 0

  spec knocks = 2 * spare + 1
  spec narrow = exactly(noise, knocks, spare)
  claim outcomes(knocks + 2) == 10_000 * outcomes(knocks)
  claim at_most(noise, knocks + 2, spare + 1)
    == 10_000 * at_most(noise, knocks, spare) + noise * (100 - 2 * noise) * narrow
  claim (spare + 2) * exactly(noise, knocks + 2, spare + 1)
    == noise * (100 - noise) * (4 * spare + 6) * narrow

  one_more_knock(noise, knocks + 1, spare + 1)
  one_more_knock(noise, knocks, spare + 1)
  one_more_knock(noise, knocks, spare)
  next_term(noise, knocks, spare)
  next_term(noise, knocks, spare - 1)
}
