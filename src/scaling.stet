// Multiplies many weights by one fixed-point factor, a vector at a time.
import ./runs { are_counts, are_weights, one_by_one }
import ./side { max_candidates, total_weight }

must not panic

// A factor is a fixed-point multiplier, with this many bits after the point.
pub const factor_bits = 56
pub const one = 1 << factor_bits
pub type Factor = Int where 0 <= it < one << whole_bits
const whole_bits = 6

// How many weights are in a vector.
pub const lanes = 8

// How many are taken at once in a long loop.
pub const block = 4 * lanes

// Divides and rounds down, or returns none if the answer is too large for a Factor.
pub inline fn ratio(top: Int, bottom: Int) -> Factor? {
  require top >= 0, bottom >= 1
  claim if result is some(factor) { factor == top * one / bottom }

  if top >> whole_bits >= bottom { return none }
  (high, low) = (u64(top) >> (64 - factor_bits), u64(top) <<% factor_bits)
  Int(high.div_wide(low, u64(bottom)).0)
}

// Multiplies and rounds down.
//
// Vectors only multiply 32 bits by 32, so this adds up the four products of the halves. With both
// numbers at most 2^62, the middle sum fits in 64 bits. Only a product that doesn't fit can wrap.
pub inline fn scale(weight: Int, factor: Factor) -> Int {
  claim if 0 <= weight <= 1 << 62 and weight * factor / one <= 1 << 62 {
    result == weight * factor / one
  }

  (weight_high, weight_low) = halves(weight)
  (factor_high, factor_low) = halves(factor)
  middle = weight_high * factor_low +% weight_low * factor_high +% ((weight_low * factor_low) >> 32)
  Int.wrap(((weight_high * factor_high) <<% (64 - factor_bits)) +% (middle >> (factor_bits - 32)))
}

// The same for a factor below 1, whose high half has room to be shifted beforehand.
pub inline fn scale_down(weight: Int, factor: Factor) -> Int {
  claim if 0 <= weight <= 1 << 63 and factor < one { result == weight * factor / one }

  (weight_high, weight_low) = halves(weight)
  (factor_high, factor_low) = halves(factor)
  shifted = u64(u32.wrap(factor_high << (64 - factor_bits)))
  middle = weight_high * factor_low +% weight_low * factor_high +% ((weight_low * factor_low) >> 32)
  Int.wrap(weight_high * shifted +% (middle >> (factor_bits - 32)))
}

inline fn halves(number: Int) -> (u64, u64) {
  (u64(u32.wrap(u64.wrap(number) >> 32)), u64(u32.wrap(number)))
}

// A weight that shrinks is rounded down, but never to 0. One that grows is rounded down, and then
// gets a unit.
pub spec fn scaled_weight(weight: Int, factor: Int) -> Int {
  if factor < one { max(weight * factor / one, 1) } else { weight * factor / one + 1 }
}

pub spec fn scaled(weights: [Int], factor: Int) -> [Int] {
  weights.map(weight => scaled_weight(weight, factor))
}

pub spec fn can_scale(candidates: [Int], factor: Int) -> Bool {
  are_weights(candidates)
    and factor >= 0
    and candidates.sum() <= total_weight
    and candidates.sum() * factor <= total_weight * one
}

// `is_growing` says whether the factor is at least 1, so that a loop needn't ask for each weight.
pub inline fn rescale(weight: Int, factor: Factor, is_growing: Bool) -> Int {
  claim if is_growing == (factor >= one)
      and 0 <= weight <= total_weight
      and weight * factor <= total_weight * one {
    result == scaled_weight(weight, factor)
  }

  if is_growing { scale(weight, factor) +% 1 } else { max(scale_down(weight, factor), 1) }
}

// Scales the runs' weights, and returns their new total.
pub inline fn rescale_runs(
  edit weights: [Int],
  counts: [Int],
  factor: Factor,
  is_growing: Bool,
) -> Int {
  require weights.size == counts.size, weights.size % lanes == 0
  proved require are_counts(counts), can_scale(one_by_one(weights, counts), factor)
  proved require is_growing == (factor >= one)
  claim are_scaled(old weights, weights, counts, factor)
  claim result == scaled(one_by_one(old weights, counts), factor).sum()

  total = reweigh(edit weights, counts, weight => rescale(weight, factor, is_growing))
  proof rescaling_is_exact(old weights, weights, counts, factor, is_growing)
  proof scaling_keeps_weights(one_by_one(old weights, counts), factor)
  total
}

pub spec fn are_scaled(before: [Int], after: [Int], counts: [Int], factor: Int) -> Bool {
  before.size == after.size == counts.size and every i in 0..counts.size {
    counts[i] == 0 or after[i] == scaled_weight(before[i], factor)
  }
}

// Replaces each weight with `change` of it, and returns the sum of the weights times their counts,
// which has to fit. A lane whose count is 0 is padding, and its weight may be anything.
pub inline fn reweigh(edit weights: [Int], counts: [Int], change: fn(Int) -> Int) -> Int {
  require weights.size == counts.size, weights.size % lanes == 0
  proved require are_counts(counts)
  claim weights == (old weights).map(change)
  claim (result - one_by_one(weights, counts).sum()) % (1 << 64) == 0

  var sums = [0; lanes], at: Size = 0

  // The first weights are usually light, and with no high half they take half the multiplying.
  while at + block <= weights.size and are_light(weights[at..at + block]) {
    invariant (sum_of(sums) - total_up_to(at, weights, counts)) % (1 << 64) == 0

    for row in 0..block / lanes {
      invariant is_changed_up_to(at + row * lanes, weights, old weights, change)
      invariant (sum_of(sums) - total_up_to(at + row * lanes, weights, counts)) % (1 << 64) == 0

      reweigh_row(edit weights, counts, at + row * lanes, edit sums, weight => {
        change(Int(u32.wrap(weight)))
      })
    }

    at += block
  }

  while at + lanes <= weights.size {
    invariant at % lanes == 0 and is_changed_up_to(at, weights, old weights, change)
    invariant (sum_of(sums) - total_up_to(at, weights, counts)) % (1 << 64) == 0

    reweigh_row(edit weights, counts, at, edit sums, change)
    at += lanes
  }

  add_up(sums)
}

// The same, but quicker, and only the low half of the sum is right.
pub inline fn reweigh_for_low_half(
  edit weights: [Int],
  counts: [Int],
  change: fn(Int) -> Int,
) -> Int {
  require weights.size == counts.size, weights.size % block == 0
  proved require are_counts(counts)
  claim weights == (old weights).map(change)
  claim (result - one_by_one(weights, counts).sum()) % (1 << 32) == 0

  var sums = [0; lanes], at: Size = 0
  while at + block <= weights.size {
    invariant at % block == 0 and is_changed_up_to(at, weights, old weights, change)
    invariant (sum_of(sums) - total_up_to(at, weights, counts)) % (1 << 32) == 0

    for row in 0..block / lanes {
      invariant is_changed_up_to(at + row * lanes, weights, old weights, change)
      invariant (sum_of(sums) - total_up_to(at + row * lanes, weights, counts)) % (1 << 32) == 0

      reweigh_row(edit weights, counts, at + row * lanes, edit sums, change, is_rough: true)
    }

    at += block
  }

  add_up(sums)
}

// Adds up `term` of each count and weight, including the padding's.
pub inline fn sum_runs(weights: [Int], counts: [Int], term: fn(F64, F64) -> F64) -> F64 {
  require weights.size == counts.size, weights.size % lanes == 0

  var sums = [0.0; lanes], at: Size = 0
  while at + lanes <= weights.size {
    var weight = [0; lanes], count = [0; lanes]
    for k in 0..lanes { weight[k] = weights[at + k] }
    for k in 0..lanes { count[k] = counts[at + k] }
    for k in 0..lanes { sums[k] += term(F64(count[k]), F64(weight[k])) }
    at += lanes
  }

  ((sums[0] + sums[1]) + (sums[2] + sums[3])) + ((sums[4] + sums[5]) + (sums[6] + sums[7]))
}

inline fn add_up(sums: [Int; lanes]) -> Int {
  claim (result - sum_of(sums)) % (1 << 64) == 0

  var sum = 0
  for k in 0..lanes { sum = sum +% sums[k] }
  sum
}

inline fn are_light(weights: [Int]) -> Bool {
  require weights.size == block
  claim if result {
    every weight in weights { 0 <= weight < 1 << 32 }
  }

  var bits = [0; lanes]
  for row in 0..block / lanes {
    for k in 0..lanes { bits[k] |= weights[row * lanes + k] }
  }

  var heavy: u8 = 0
  for k in 0..lanes {
    heavy |= if u64.wrap(bits[k]) > 0xffff_ffff { u8(1) << k } else { 0 }
  }

  heavy == 0
}

// With `is_rough`, it multiplies only the low halves, so only the low half of a sum is right.
inline fn reweigh_row(
  edit weights: [Int],
  counts: [Int],
  at: Size,
  edit sums: [Int; lanes],
  change: fn(Int) -> Int,
  is_rough: Bool = false,
) {
  require at + lanes <= weights.size, weights.size == counts.size
  proved require are_counts(counts)
  claim weights.size == counts.size and every i, before in old weights {
    weights[i] == if at <= i < at + lanes { change(before) } else { before }
  }

  claim is_kept(
    sum_of(sums) - total_up_to(at + lanes, weights, counts),
    sum_of(old sums) - total_up_to(at, old weights, counts),
    is_rough,
  )

  var weight = [0; lanes], count = [0; lanes]
  for k in 0..lanes { weight[k] = weights[at + k] }
  for k in 0..lanes { count[k] = counts[at + k] }
  for k in 0..lanes {
    weight[k] = change(weight[k])
    sums[k] = add_product(sums[k], count[k], weight[k], is_rough)
  }

  for k in 0..lanes { weights[at + k] = weight[k] }
  proof next_row(weights, counts, at)
  prove weights[..at] == (old weights)[..at]
}

inline fn add_product(sum: Int, count: Int, weight: Int, is_rough: Bool) -> Int {
  claim is_kept(result, sum + count * weight, is_rough)

  sum +% if is_rough { Int.wrap(halves(count).1 * halves(weight).1) } else { count *% weight }
}

// Whether two numbers have the same low 64 bits, or the same low 32.
spec fn is_kept(a: Int, b: Int, is_rough: Bool) -> Bool {
  if is_rough { (a - b) % (1 << 32) == 0 } else { (a - b) % (1 << 64) == 0 }
}

spec fn sum_of(sums: [Int; lanes]) -> Int {
  sums[0] + sums[1] + sums[2] + sums[3] + sums[4] + sums[5] + sums[6] + sums[7]
}

spec fn total_up_to(end: Int, weights: [Int], counts: [Int]) -> Int {
  require 0 <= end <= weights.size, end <= counts.size

  one_by_one(weights[..end], counts[..end]).sum()
}

spec fn is_changed_up_to(end: Int, weights: [Int], before: [Int], change: fn(Int) -> Int) -> Bool {
  0 <= end <= weights.size and weights.size == before.size and every i, weight in weights {
    weight == if i < end { change(before[i]) } else { before[i] }
  }
}

proof fn next_row(weights: [Int], counts: [Int], at: Int) {
  require 0 <= at, at + lanes <= weights.size, weights.size == counts.size, are_counts(counts)
  claim every end in at..at + lanes {
    total_up_to(end + 1, weights, counts)
      == total_up_to(end, weights, counts) + counts[end] * weights[end]
  }
}

pub proof fn rescaling_is_exact(
  before: [Int],
  after: [Int],
  counts: [Int],
  factor: Factor,
  is_growing: Bool,
) {
  require before.size == after.size == counts.size,
    are_counts(counts),
    is_growing == (factor >= one)
  require can_scale(one_by_one(before, counts), factor)
  require every i in 0..counts.size {
    Int.of(before[i]) is some(weight) and after[i] == rescale(weight, factor, is_growing)
  }

  claim are_scaled(before, after, counts, factor)
  claim one_by_one(after, counts) == scaled(one_by_one(before, counts), factor)

  runs.runs_fit(before, counts)

  scaling_runs(before, after, counts, factor)
}

pub proof fn scaling_runs(before: [Int], after: [Int], counts: [Int], factor: Int) {
  require are_scaled(before, after, counts, factor)
  claim one_by_one(after, counts) == scaled(one_by_one(before, counts), factor)

  runs.change_runs(before, after, counts, weight => scaled_weight(weight, factor))
}

// Each weight comes within a unit of its exact product.
pub proof fn scaling_is_close(weights: [Int], factor: Int) {
  require factor >= 0, every weight in weights { weight >= 1 }

  spec total = scaled(weights, factor).sum()
  claim weights.sum() * factor - weights.size * one
    <= total * one
    <= weights.sum() * factor + weights.size * one
  claim every weight in scaled(weights, factor) {
    weight >= if factor < one { 1 } else { 2 }
  }

  claim if factor < one {
    total <= weights.sum() and (total < weights.sum() or total == weights.size)
  }

  if weights.size > 0 {
    (earlier, last) = (weights[..weights.size - 1], weights[weights.size - 1])
    scaling_is_close(earlier, factor)
    prove scaled(weights, factor) == scaled(earlier, factor) + [scaled_weight(last, factor)]
  }
}

pub proof fn scaling_keeps_weights(candidates: [Int], factor: Int) {
  require can_scale(candidates, factor)
  claim are_weights(scaled(candidates, factor)) and scaled(candidates, factor).sum() >= 0

  scaling_is_close(candidates, factor)
}

pub proof fn parts_can_scale(first: [Int], second: [Int], factor: Int) {
  require can_scale(first + second, factor)
  claim can_scale(first, factor) and can_scale(second, factor)

  spec (first_total, second_total) = (scaled(first, factor).sum(), scaled(second, factor).sum())
  claim scaled(first + second, factor) == scaled(first, factor) + scaled(second, factor)
  claim first_total >= 0
    and second_total >= 0
    and first_total + second_total <= total_weight + max_candidates

  scaling_keeps_weights(first + second, factor)
}
