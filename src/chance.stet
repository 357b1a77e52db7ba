// A chance, held between two fixed-point bounds. The exact fractions run to half a million bits,
// and floats can't be trusted with the closest calls, where odds are missed by one part in 10^10.
import big
import ./beliefs { Odds }

// This leaves room in an i128 to multiply by 2^31.
pub const one: i128 = 1 << 96

pub type Chance { pub readonly low: i128, pub readonly high: i128 } where 0 <= low <= high

pub fn Chance.of(part: big.Integer, whole: big.Integer) -> Chance {
  division =
    part.mul(big.Integer.from_i128(one)).div_rem_floor(whole) else panic("the whole is positive")
  low = division.quotient.to_i128() else panic("a chance is at most 1")
  Chance { low, high: low + 1 }
}

pub fn Chance.percent(percent: Int) -> Chance { Chance { low: one, high: one }.times(percent, 100) }

pub fn Chance.times(self, numerator: Int, denominator: Int) -> Chance {
  require numerator >= 0, denominator >= 1

  Chance { low: @low * numerator / denominator, high: @high * numerator / denominator + 1 }
}

pub fn Chance.plus(self, other: Chance) -> Chance {
  Chance { low: @low + other.low, high: @high + other.high }
}

// Whether a word of `bits` bits, each right with this chance, is over `odds` times as likely to be
// right as wrong. It never guesses.
pub fn Chance.beats(self, bits: Size, odds: Odds) -> Bool {
  if not is_enough(@high, bits, odds) { return false }
  if not is_enough(@low, bits, odds) { panic("the bounds are close enough to settle any odds") }
  true
}

fn is_enough(bound: i128, bits: Size, odds: Odds) -> Bool {
  right = big.Integer.from_i128(bound).pow(bits)
  wrong = big.Integer.from_i128(one).pow(bits).sub(right)
  right.compare(wrong.mul_int(odds)) > 0
}
