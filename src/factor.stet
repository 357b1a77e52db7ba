// Fixed-point multipliers for weights that are too wide for an Int.
//
// No weight's product wraps here, as the claims show. They're written with `*%` because a guard on
// an i128's product costs several times what the product does, and a vector also has padding.

must not panic

// What the high half of a wide number counts in.
pub const two_to_64: i128 = 1 << 64

// A factor of 1, which has 64 bits after the point.
pub const factor_one = two_to_64

pub data Factor { whole: i128 where it >= 0, fraction: u64 }

pub spec fn Factor.value(self) -> Int { @whole * factor_one + @fraction }

// A weight is scaled to the next whole unit above its exact product, so it's never 0.
pub spec fn scaled_weight(weight: Int, factor: Int) -> Int { weight * factor / factor_one + 1 }

pub spec fn scaled(weights: [Int], factor: Int) -> [Int] {
  weights.map(weight => scaled_weight(weight, factor))
}

// Divides and rounds down.
pub inline fn ratio(top: i128, bottom: i128) -> Factor {
  proved require top >= 0, 1 <= bottom < 1 << 111
  claim result.value() == top * factor_one / bottom

  whole: i128 = if top - bottom < bottom { Int(top >= bottom) } else { top / bottom }
  Factor { whole, fraction: fraction_of(top - whole *% bottom, bottom) }
}

inline fn fraction_of(top: i128, bottom: i128) -> u64 {
  proved require 0 <= top < bottom < 1 << 111
  claim result == top * factor_one / bottom

  if bottom < 1 << 63 { return u64((top << 64) / bottom) }

  // The shifted top wouldn't fit. So the first division leaves out the last 48 bits of both, which
  // makes it a little short, and the second adds what the true remainder is worth.
  divisor = (bottom >> 48) + 1
  (rough, left) = u64(top >> 48).div_wide(u64.wrap(top) <<% 16, u64(divisor))
  added = (divisor << 48) - bottom
  prove 0 < added <= 1 << 48 and 0 <= added * rough < 1 << 112
  remainder = (i128(left) << 48) + added *% rough
  prove rough * bottom + remainder == top * factor_one
  fraction = rough + remainder / bottom
  u64(fraction)
}

pub spec fn can_scale(weight: Int, factor: Int) -> Bool {
  0 <= weight < 1 << 120 and weight * factor < (1 << 120) * factor_one
}

pub inline fn Factor.scale(self, weight: i128) -> i128 {
  claim if can_scale(weight, @value()) { result == scaled_weight(weight, @value()) }

  prove if weight >= 0 {
    0 <= weight * @whole and weight * @whole * factor_one <= weight * @value()
  }

  below_one = (weight >> 64) *% @fraction +% u64.wrap(weight).mul_high(@fraction)
  prove if can_scale(weight, @value()) { below_one == weight * @fraction / factor_one }
  weight *% @whole +% below_one +% 1
}

// The same as `scale` for a factor below 2, on a weight's high and low 64 bits, in steps that a
// vector can take. Vectors only multiply 32 bits by 32, so this is long multiplication with digits
// of that size.
pub inline fn scale_halves(high: Int, low: u64, fraction: u64, is_growing: Bool) -> (Int, u64) {
  claim if 0 <= high < 1 << 56 {
    result.0 * two_to_64 + result.1
      == scaled_weight(high * two_to_64 + low, Int(is_growing) * factor_one + fraction)
  }

  (w3, w2) = digits(u64.wrap(high))
  (w1, w0) = digits(low)
  (f1, f0) = digits(fraction)

  // What the low half's product has above the point, and the unit that rounds up.
  a = digits(w0 * f1 + digits(w0 * f0).0)
  b = digits(w1 * f0 + a.1)
  carried = digits(w1 * f1 + a.0 + b.0 + 1)

  c = digits(w2 * f0 + carried.1 + if is_growing { w0 } else { 0 })
  d = digits(w2 * f1 + c.0 + carried.0)
  e = digits(w3 * f0 + d.1 + if is_growing { w1 } else { 0 })
  (Int.wrap(w3 * f1 + d.0 + e.0) +% if is_growing { high } else { 0 }, (e.1 << 32) + c.1)
}

inline fn digits(number: u64) -> (u64, u64) { (number >> 32, u64(u32.wrap(number))) }

// The low 64 bits of a total weight, which are all that a vector adds up. They're enough for code
// that already knows the total to within 2^63. Their sums wrap, as the higher bits are left out.
pub type LowBits { bits: Int }

pub spec fn LowBits.are_of(self, total: Int) -> Bool { (@bits - total) % two_to_64 == 0 }

pub inline fn LowBits.new(total: i128) -> LowBits {
  claim result.are_of(total)

  LowBits { bits: Int.wrap(total) }
}

pub inline fn LowBits.plus(self, other: LowBits) -> LowBits {
  LowBits { bits: @bits +% other.bits }
}

// The exact difference of two totals, so long as they're less than 2^63 apart.
pub inline fn LowBits.minus(self, other: LowBits) -> Int { @bits -% other.bits }

// What some candidates weigh together once each is scaled, from their old `total` and the low 64
// bits of the new one. Each comes within a unit of its exact product, so those bits tell the rest.
pub inline fn Factor.new_total(self, total: i128, low_bits: LowBits) -> i128 {
  proved require can_scale(total, @value())
  claim low_bits.are_of(result)
  claim -(1 << 63) <= result - scaled_weight(total, @value()) < 1 << 63

  estimate = @scale(total)
  estimate + low_bits.minus(LowBits(estimate))
}
