// A chance, held between two fixed-point bounds. The exact fractions run to half a million bits,
// and floats can't be trusted with the closest calls, where odds are missed by one part in 10^10.
import big
import ./conditions { Odds }

// A chance of 1. It leaves room in an i128 to multiply by 2^31.
pub const certainty: i128 = 1 << 96

pub type Chance { pub readonly low: i128, pub readonly high: i128 } where 0 <= low <= high

// Whether the fraction `part` / `whole` is between the bounds.
pub spec fn Chance.holds(self, part: Int, whole: Int) -> Bool {
  whole >= 1 and @low * whole <= part * certainty <= @high * whole
}

// Whether a word of `bits` bits, each right with the chance `part` / `whole`, is over `odds` times
// as likely to be right as wrong.
pub spec fn beats_odds(part: Int, whole: Int, bits: Int, odds: Int) -> Bool {
  part.power(bits) > odds * (whole.power(bits) - part.power(bits))
}

pub fn Chance.of(part: big.Integer, whole: big.Integer) -> Chance {
  claim if whole.value() >= 1 { result.holds(part.value(), whole.value()) }

  division = part.mul(big.Integer.from_i128(certainty)).div_rem_floor(whole)
    else panic("the whole is positive")
  low = division.quotient.to_i128() else panic("a chance is at most 1")
  Chance { low, high: low + 1 }
}

pub fn Chance.percent(percent: Int) -> Chance {
  claim result.holds(percent, 100)

  Chance { low: certainty, high: certainty }.times(percent, 100)
}

pub fn Chance.times(self, numerator: Int, denominator: Int) -> Chance {
  require numerator >= 0, denominator >= 1
  claim result.low * denominator <= @low * numerator
  claim result.high * denominator >= @high * numerator

  Chance { low: @low * numerator / denominator, high: @high * numerator / denominator + 1 }
}

pub fn Chance.plus(self, other: Chance) -> Chance {
  Chance { low: @low + other.low, high: @high + other.high }
}

// Answers `beats_odds` for any fraction between the bounds. It never guesses.
pub fn Chance.beats(self, bits: Size, odds: Odds) -> Bool {
  claim if result {
    beats_odds(@low, certainty, bits, odds)
  } else {
    not beats_odds(@high, certainty, bits, odds)
  }

  if not is_enough(@high, bits, odds) { return false }
  if not is_enough(@low, bits, odds) { panic("the bounds are close enough to settle any odds") }
  true
}

fn is_enough(bound: i128, bits: Size, odds: Odds) -> Bool {
  claim result == beats_odds(bound, certainty, bits, odds)

  proof { powers_agree(bound, bits) }

  right = big.Integer.from_i128(bound).pow(bits)
  wrong = big.Integer.from_i128(certainty).pow(bits).sub(right)
  right.compare(wrong.mul_int(odds)) > 0
}

pub proof fn powers_agree(base: Int, exponent: Int) {
  claim big.power(base, exponent) == base.power(exponent)
}

// What `beats` says of the bounds is true of any fraction between them.
pub proof fn bounds_decide(chance: Chance, part: Int, whole: Int, bits: Size, odds: Odds) {
  require chance.holds(part, whole)
  claim if beats_odds(chance.low, certainty, bits, odds) { beats_odds(part, whole, bits, odds) }
  claim if beats_odds(part, whole, bits, odds) { beats_odds(chance.high, certainty, bits, odds) }

  likelier_beats_too(chance.low, certainty, part, whole, bits, odds)
  likelier_beats_too(part, whole, chance.high, certainty, bits, odds)
}

proof fn likelier_beats_too(part: Int, whole: Int, more: Int, all: Int, bits: Int, odds: Int) {
  require part >= 0, whole >= 1, all >= 1, odds >= 0, part * all <= more * whole
  claim if beats_odds(part, whole, bits, odds) { beats_odds(more, all, bits, odds) }

  power_grows_with_base(part * all, more * whole, bits)
  power_of_product(part, all, bits)
  odds_keep_order(part.power(bits), whole.power(bits), more.power(bits), all.power(bits), odds)
}

proof fn odds_keep_order(part: Int, whole: Int, more: Int, all: Int, odds: Int) {
  require whole >= 1, all >= 1, odds >= 0, part * all <= more * whole
  claim if part > odds * (whole - part) { more > odds * (all - more) }

  // Each test is whether a fraction, times `odds + 1`, is over `odds`.
  mul_monotonic(part * all, more * whole, odds + 1)
}

// The product may be named by any fraction that equals it.
pub proof fn times_holds(
  chance: Chance,
  numerator: Int,
  denominator: Int,
  product: Chance,
  part: Int,
  whole: Int,
  new_part: Int,
  new_whole: Int,
) {
  require chance.holds(part, whole), numerator >= 0, denominator >= 1, new_whole >= 1
  require product.low * denominator <= chance.low * numerator
  require product.high * denominator >= chance.high * numerator
  require new_part * whole * denominator == part * numerator * new_whole
  claim product.holds(new_part, new_whole)

  // The lower bound.
  mul_monotonic(product.low * denominator, chance.low * numerator, whole * new_whole)
  mul_monotonic(chance.low * whole, part * certainty, numerator * new_whole)  // It held before.
  cancel(product.low * new_whole, new_part * certainty, whole * denominator)

  // The upper bound.
  mul_monotonic(chance.high * numerator, product.high * denominator, whole * new_whole)
  mul_monotonic(part * certainty, chance.high * whole, numerator * new_whole)
  cancel(new_part * certainty, product.high * new_whole, whole * denominator)  // As above.
}

proof fn cancel(a: Int, b: Int, factor: Int) {
  require factor >= 1, a * factor <= b * factor
  claim a <= b
}
