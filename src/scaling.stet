// Multiplies many weights by one fixed-point factor, a vector at a time.

// A factor is a fixed-point multiplier, with this many bits after the point.
pub const factor_bits = 56
pub const one = 1 << factor_bits
pub type Factor = Int where 0 <= it < one << whole_bits
const whole_bits = 6

// How many weights are in a vector.
pub const lanes = 8

// How many are taken at once in a long loop.
pub const block = 4 * lanes

// Divides and rounds down, or returns none if the answer is too large for a Factor.
pub inline fn ratio(top: Int, bottom: Int) -> Factor? {
  require top >= 0, bottom >= 1
  claim if result is some(factor) { factor == top * one / bottom }

  if top >> whole_bits >= bottom { return none }
  (high, low) = (u64(top) >> (64 - factor_bits), u64(top) <<% factor_bits)
  Int(high.div_wide(low, u64(bottom)).0)
}

// Multiplies and rounds down.
//
// Vectors only multiply 32 bits by 32, so this adds up the four products of the halves. With both
// numbers at most 2^62, the middle sum fits in 64 bits. Only a product that doesn't fit can wrap.
pub inline fn scale(weight: Int, factor: Factor) -> Int {
  claim if 0 <= weight <= 1 << 62 and weight * factor / one <= 1 << 62 {
    result == weight * factor / one
  }

  (weight_high, weight_low) = halves(weight)
  (factor_high, factor_low) = halves(factor)
  middle = weight_high * factor_low +% weight_low * factor_high +% ((weight_low * factor_low) >> 32)
  Int.wrap(((weight_high * factor_high) <<% (64 - factor_bits)) +% (middle >> (factor_bits - 32)))
}

// The same for a factor below 1, whose high half has room to be shifted beforehand.
pub inline fn scale_down(weight: Int, factor: Factor) -> Int {
  (weight_high, weight_low) = halves(weight)
  (factor_high, factor_low) = halves(factor)
  shifted = u64(u32.wrap(factor_high << (64 - factor_bits)))
  middle = weight_high * factor_low +% weight_low * factor_high +% ((weight_low * factor_low) >> 32)
  Int.wrap(weight_high * shifted +% (middle >> (factor_bits - 32)))
}

inline fn halves(number: Int) -> (u64, u64) {
  (u64(u32.wrap(u64.wrap(number) >> 32)), u64(u32.wrap(number)))
}

// Replaces each weight with `change` of it, and returns the sum of the weights times their counts,
// which has to fit. A lane whose count is 0 is padding, and its weight may be anything.
pub inline fn reweigh(edit weights: [Int], counts: [Int], change: fn(Int) -> Int) -> Int {
  require weights.size == counts.size, weights.size % lanes == 0

  var sums = [0; lanes], at: Size = 0

  // The first weights are usually light, and with no high half they take half the multiplying.
  while at + block <= weights.size and are_light(weights[at..at + block]) {
    for row in 0..block / lanes {
      reweigh_row(edit weights, counts, at + row * lanes, edit sums, times, weight => {
        change(Int(u32.wrap(weight)))
      })
    }

    at += block
  }

  while at + lanes <= weights.size {
    reweigh_row(edit weights, counts, at, edit sums, times, change)
    at += lanes
  }

  add_up(sums)
}

// The same, but quicker, and only the low half of the sum is right.
pub inline fn reweigh_for_low_half(
  edit weights: [Int],
  counts: [Int],
  change: fn(Int) -> Int,
) -> Int {
  require weights.size == counts.size, weights.size % block == 0

  var sums = [0; lanes], at: Size = 0
  while at + block <= weights.size {
    for row in 0..block / lanes {
      reweigh_row(edit weights, counts, at + row * lanes, edit sums, times_low_halves, change)
    }

    at += block
  }

  add_up(sums)
}

inline fn times(count: Int, weight: Int) -> Int { count *% weight }

inline fn times_low_halves(count: Int, weight: Int) -> Int {
  Int.wrap(halves(count).1 * halves(weight).1)
}

inline fn add_up(sums: [Int; lanes]) -> Int {
  var sum = 0
  for k in 0..lanes { sum = sum +% sums[k] }
  sum
}

inline fn are_light(weights: [Int]) -> Bool {
  require weights.size == block

  var bits = [0; lanes]
  for row in 0..block / lanes {
    for k in 0..lanes { bits[k] |= weights[row * lanes + k] }
  }

  var heavy: u8 = 0
  for k in 0..lanes {
    heavy |= if u64.wrap(bits[k]) > 0xffff_ffff { u8(1) << k } else { 0 }
  }

  heavy == 0
}

inline fn reweigh_row(
  edit weights: [Int],
  counts: [Int],
  at: Size,
  edit sums: [Int; lanes],
  term: fn(Int, Int) -> Int,
  change: fn(Int) -> Int,
) {
  require at + lanes <= weights.size, weights.size == counts.size

  var weight = [0; lanes], count = [0; lanes]
  for k in 0..lanes { weight[k] = weights[at + k] }
  for k in 0..lanes { count[k] = counts[at + k] }
  for k in 0..lanes {
    weight[k] = change(weight[k])
    sums[k] = sums[k] +% term(count[k], weight[k])
  }

  for k in 0..lanes { weights[at + k] = weight[k] }
}
