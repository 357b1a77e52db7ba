// The sums that `watch` draws its bars and its `bits` from. The sitters decide nothing by them.
part of beliefs

// Finds the weights of 32 neighboring parts, of `1 << part_bits` candidates each, starting at the
// candidate `first`, and returns their sum. They have to reach the median, so that only the runs
// near it are visited.
pub fn Beliefs.weigh_parts(self, first: Int, part_bits: PartBits, edit totals: [i128]) -> i128 {
  require totals.size == parts
  require 0 <= first <= @median() <= first + (parts << part_bits) <= @count()

  spec span = 1 << part_bits
  claim result == @weights()[first..first + parts * span].sum()
  claim every k in 0..parts {
    totals[k] == @weights()[first + k * span..first + (k + 1) * span].sum()
  }

  below = @weights_below(first, 1 << part_bits)
  for k in 0..parts { totals[k] = below[k + 1] - below[k] }
  below[parts] - below[0]
}

pub const parts = 32
pub type PartBits = Int where 0 <= it <= 35

// The weight of all the candidates before each part, and before the end of the last.
inline fn Beliefs.weights_below(self, first: Int, span: Int) -> [i128; parts + 1] {
  proved require span >= 1, 0 <= first <= @median() <= first + parts * span <= @count()
  claim every k in 0..=parts { is_weight_below(result[k], @weights(), first + k * span) }

  // Each loop goes outward from the median, so its walk never has to turn back.
  lows = (@low.count - first) / span + 1
  var below = [i128(0); parts + 1], walk = @low.walk()
  for k in reverse 0..lows {
    invariant every i in k..lows { is_weight_below(below[i], @weights(), first + i * span) }

    proof sides_give_weight_below(self, first + k * span)
    below[k] = @low.outer_weight(first + k * span, edit walk)
  }

  walk = @high.walk()
  for k in lows..parts + 1 {
    invariant @high.has_walk(walk) and @count() - (first + k * span) <= walk.count

    proof sides_give_weight_below(self, first + k * span)
    below[k] = total_weight - @high.outer_weight(@count() - (first + k * span), edit walk)
  }

  below
}

spec fn is_weight_below(weight: Int, weights: [Int], end: Int) -> Bool {
  0 <= end <= weights.size and weight == weights[..end].sum() and 0 <= weight <= total_weight
}

proof fn sides_give_weight_below(beliefs: Beliefs, end: Int) {
  require 0 <= end <= beliefs.count()

  spec weight = if end <= beliefs.low.count {
    beliefs.low.candidates()[..end].sum()
  } else {
    total_weight - beliefs.high.candidates()[..beliefs.count() - end].sum()
  }

  claim is_weight_below(weight, beliefs.weights(), end)

  prove if end <= beliefs.low.count { beliefs.weights()[..end] == beliefs.low.candidates()[..end] }
  prove if end > beliefs.low.count {
    beliefs.weights()[end..] == beliefs.high.candidates()[..beliefs.count() - end].reversed()
  }
}

// How many bits the sitters have still to learn.
pub fn Beliefs.entropy(self) -> F64 { entropy_in(@low.runs()) + entropy_in(@high.runs()) }

// The entropy to within `entropy_error`, which is many times quicker.
pub simd fn Beliefs.rough_entropy(self) -> F64 {
  // It's worked out for every knock that's watched, so it mustn't copy the runs.
  claim never allocates

  (@low.sum(rough_term) + @high.sum(rough_term)) / F64(total_weight)
}

pub const entropy_error = 0.000_02

// A run's share of the entropy, times the total weight, whose own logarithm is `weight_bits`. A
// float's exponent is the whole part of its logarithm, and the polynomial gives the rest to within
// 0.000015.
inline fn rough_term(count: F64, weight: F64) -> F64 {
  exponent = F64.from_bits((weight.bits() >> 52) | F64(1 << 52).bits()) - F64((1 << 52) + 1023)
  x = F64.from_bits((weight.bits() & ((1 << 52) - 1)) | 1.0.bits()) - 1.0
  var slope = 0.046_384_32
  for coefficient in [-0.196_266_49, 0.417_592_48, -0.709_661_45, 1.441_965_44] {
    slope = slope.mul_add(x, coefficient)
  }

  count * weight * (F64(weight_bits) - slope.mul_add(x, exponent))
}

fn entropy_in(side_runs: [Run]) -> F64 {
  var bits = 0.0
  for run in side_runs {
    chance = F64(run.weight) / F64(total_weight)
    bits -= F64(run.count) * chance * chance.log2()
  }

  bits
}
