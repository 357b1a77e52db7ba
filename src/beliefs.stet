// What the sitters believe about the next word: a weight for each candidate, numbered from 0.
import ./channel { Knock, Noise }
import ./scaling { Factor, factor_bits }
import ./side { Run, Side, max_candidates, total_weight }

// How many times a candidate has to outweigh all the others together. Even at the least weight, the
// others can hold one part in four million, so much longer odds might never be reached.
pub type Odds = Int where 1 <= it <= 1_000_000

// The median lies between the two sides.
pub type Beliefs { low: Side, high: Side }
  // The beliefs add up to the same total, and nobody is ruled out.
  claim @low.weight + @high.weight == total_weight
  tested claim side.weight_in(@low.runs()) + side.weight_in(@high.runs()) == total_weight
  tested claim every run in @low.runs() + @high.runs() { run.weight >= 1 }

  // Each side has a candidate, and moving the median wouldn't make the split more even.
  tested claim @low.count >= 1 and @high.count >= 1 and @low.count + @high.count <= max_candidates
  tested claim is_balanced(@low, @high)

spec fn is_balanced(low: Side, high: Side) -> Bool {
  not low.has_excess(high.weight, on_tie: true) and not high.has_excess(low.weight, on_tie: false)
}

pub spec fn Beliefs.weight_of(self, candidate: Int) -> Int {
  var end = 0
  for run in @runs() {
    end += run.count
    if candidate < end { return run.weight }
  }

  0
}

spec fn beats(weight: Int, odds: Int) -> Bool { weight > (total_weight - weight) * odds }

// Begins with no candidate favored, by more than one unit of rounding.
pub fn Beliefs.new(count: Int) -> Beliefs {
  require 2 <= count <= max_candidates
  claim result.count() == count

  var low = Side.even(count), high = Side.empty()
  balance(edit low, edit high)
  Beliefs { low, high }
}

pub fn Beliefs.count(self) -> Int { @low.count + @high.count }

// All of the runs, in the candidates' order.
pub fn Beliefs.runs(self) -> List<Run> { @low.runs() + @high.runs().reversed() }

pub fn Beliefs.side_of(self, candidate: Int) -> Knock {
  if candidate < @low.count { :low } else { :high }
}

// Reweights the two sides by Bayes' rule, and finds the new median.
pub simd fn Beliefs.update(edit self, heard: Knock, noise: Noise) {
  claim @count() == old @count()

  match heard {
    :low => reweight(edit @low, edit @high, noise)
    :high => reweight(edit @high, edit @low, noise)
  }

  balance(edit @low, edit @high)
}

// The candidate by the median on the heavier side, and its weight. Any stretch of candidates that
// has over half of the weight includes it.
pub inline fn Beliefs.leader(self) -> (Int, Int) {
  if @low.weight > @high.weight {
    (@low.count - 1, @low.nearest_weight())
  } else {
    (@low.count, @high.nearest_weight())
  }
}

// Returns the candidate that has more than `odds` times the weight of all the others, if one does.
pub fn Beliefs.convincing(self, odds: Odds) -> Int? {
  tested claim if result is some(word) { 0 <= word < @count() and beats(@weight_of(word), odds) }

  tested claim if result is none {
    every run in @low.runs() + @high.runs() { not beats(run.weight, odds) }
  }

  // Until the sitters are convinced, neither side has sunk to where it has nothing left to lose.
  tested claim if result is none { @low.weight > @low.count and @high.weight > @high.count }

  (candidate, weight) = @leader()
  if weight > i128(total_weight - weight) * odds { candidate } else { none }
}

// Finds the weights of 32 neighboring parts, of `1 << part_bits` candidates each, starting at the
// candidate `first`, and returns their sum. They have to reach the median, so that only the runs
// near it are visited.
//
// A change in weight from one run to the next is added to the rest of its part, and to all the
// parts after it. The changes cancel, so those sums are meant to wrap, and each total comes out
// exact.
pub fn Beliefs.weigh_parts(self, first: Int, part_bits: PartBits, edit totals: [Int]) -> Int {
  require totals.size == parts

  end = parts << part_bits
  median = @low.count - first
  if not 0 <= median <= end { panic("the parts reach the median") }

  var changes = Changes { part_bits }, position = median, at = @low.stack.size(), before = 0
  while position > 0 {
    at -= 1
    (count, weight) = @low.stack.get(at)
    changes.add(position, before -% weight)
    (position, before) = (position - count, weight)
  }

  changes.add(0, before)
  (position, at, before) = (median, @high.stack.size(), 0)
  while position < end {
    at -= 1
    (count, weight) = @high.stack.get(at)
    changes.add(position, weight -% before)
    (position, before) = (position + count, weight)
  }

  var sum = 0, level = 0
  for k in 0..parts {
    totals[k] = changes.within[k] +% (level <<% part_bits)
    level = level +% changes.after[k]
    sum += totals[k]
  }

  sum
}

pub const parts = 32
pub type PartBits = Int where 0 <= it <= 35

type Changes {
  part_bits: PartBits,
  within: [Int; parts + 1] = [0; parts + 1],
  after: [Int; parts + 1] = [0; parts + 1],
}

inline fn Changes.add(edit self, position: Int, change: Int) {
  part = position >> @part_bits
  @within[part] = @within[part] +% change *% (((part + 1) << @part_bits) - position)
  @after[part] = @after[part] +% change
}

// How many bits the sitters have still to learn.
pub fn Beliefs.entropy(self) -> F64 { entropy_in(@low.runs()) + entropy_in(@high.runs()) }

// The entropy to within `entropy_error`, which is many times quicker unless a side is very long.
pub simd fn Beliefs.rough_entropy(self) -> F64 {
  low = @low.stack.sum(rough_term) else return @entropy()
  high = @high.stack.sum(rough_term) else return @entropy()
  (low + high) / F64(total_weight)
}

pub const entropy_error = 0.000_02

// A run's share of the entropy, times the total weight. A float's exponent is the whole part of its
// logarithm, and the polynomial gives the rest to within 0.000015.
inline fn rough_term(count: F64, weight: F64) -> F64 {
  exponent = F64.from_bits((weight.bits() >> 52) | F64(1 << 52).bits()) - F64((1 << 52) + 1023)
  x = F64.from_bits((weight.bits() & ((1 << 52) - 1)) | 1.0.bits()) - 1.0
  var slope = 0.046_384_32
  for coefficient in [-0.196_266_49, 0.417_592_48, -0.709_661_45, 1.441_965_44] {
    slope = slope.mul_add(x, coefficient)
  }

  count * weight * (62.0 - slope.mul_add(x, exponent))
}

fn entropy_in(runs: [Run]) -> F64 {
  var bits = 0.0
  for run in runs {
    chance = F64(run.weight) / F64(total_weight)
    bits -= F64(run.count) * chance * chance.log2()
  }

  bits
}

// Whatever the other side loses goes to the one that was heard, so rounding can't change the total.
inline fn reweight(edit heard: Side, edit other: Side, noise: Noise) {
  claim heard.count == old heard.count and other.count == old other.count
  claim heard.weight + other.weight == old heard.weight + old other.weight
  claim heard.weight >= old heard.weight
  tested claim if old other.weight > other.count { heard.weight > old heard.weight }

  weight_before = other.weight
  other.shrink(doubt_factor(heard.weight, noise))
  heard.grow(weight_before - other.weight)
}

// Bayes' multiplier for the side that wasn't heard: the chance of mishearing, divided by the chance
// of hearing this knock at all. It's rounded down.
inline fn doubt_factor(heard_weight: Int, noise: Noise) -> Factor {
  require 1 <= heard_weight <= total_weight
  tested claim result
    == total_weight * noise * scaling.one
      / (heard_weight * (100 - noise) + (total_weight - heard_weight) * noise)

  if noise == 0 { return 0 }

  // The divisor has 69 bits, and the machine's division takes 64. Leaving out its last five bits
  // can only make the quotient one too large, and the remainder shows whether it did.
  lean = u64(100 - 2 * noise)
  last_bits = (u64(heard_weight) & 31) * lean
  divisor = (u64(noise) << 57) + (u64(heard_weight) >> 5) * lean + (last_bits >> 5)
  (quotient, remainder) = (u64(noise) << (57 + factor_bits - 64)).div_wide(0, divisor)
  Int(quotient) - Int((quotient * (last_bits & 31)).ceil_div(32) > remainder)
}

// The exact median usually falls inside a candidate. That candidate goes whole to the side that
// makes the split more even, or to the high side if it makes no difference.
inline fn balance(edit low: Side, edit high: Side) {
  claim low.count + high.count == old low.count + old high.count
  claim low.weight + high.weight == old low.weight + old high.weight
  tested claim is_balanced(low, high)
  tested claim if low.count + high.count >= 2 { low.count >= 1 and high.count >= 1 }

  if low.weight > high.weight {
    low.give_excess(edit high, on_tie: true)
  } else {
    high.give_excess(edit low, on_tie: false)
  }
}
