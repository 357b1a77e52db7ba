// What the sitters believe about the next word: a weight for each candidate, numbered from 0.
import ./channel { Knock, Noise }
import ./side { Run, Side, factor_bits, max_candidates, total_weight }

// How many times a candidate has to outweigh all the others together. Even at the least weight, the
// others can hold one part in four million, so much longer odds might never be reached.
pub type Odds = Int where 1 <= it <= 1_000_000

// The median lies between the two sides.
pub type Beliefs { low: Side, high: Side }

// Begins with no candidate favored, by more than one unit of rounding.
pub fn Beliefs.new(count: Int) -> Beliefs {
  require 2 <= count <= max_candidates

  var low = Side.even(count), high = Side.empty()
  balance(edit low, edit high)
  Beliefs { low, high }
}

pub fn Beliefs.side_of(self, candidate: Int) -> Knock {
  if candidate < @low.count { :low } else { :high }
}

// Reweights the two sides by Bayes' rule, and finds the new median.
pub fn Beliefs.update(edit self, heard: Knock, noise: Noise) {
  match heard {
    :low => reweight(edit @low, edit @high, noise)
    :high => reweight(edit @high, edit @low, noise)
  }

  balance(edit @low, edit @high)
}

// Returns the candidate that has more than `odds` times the weight of all the others, if one does.
pub fn Beliefs.convincing(self, odds: Odds) -> Int? {
  // It would have over half of the weight, so it can only be on the heavier side, by the median.
  (candidate, weight) = if @low.weight > @high.weight {
    (@low.count - 1, @low.nearest_weight())
  } else {
    (@low.count, @high.nearest_weight())
  }

  if weight > i128(total_weight - weight) * odds { candidate } else { none }
}

// The total weight of the candidates in `start..end`.
pub fn Beliefs.weight_between(self, start: Int, end: Int) -> Int {
  var sum = 0, first = 0
  @each_run(run => {
    overlap = min(first + run.count, end) - max(first, start)
    if overlap > 0 { sum += overlap * run.weight }
    first += run.count
  })

  sum
}

// How many bits the sitters have still to learn.
pub fn Beliefs.entropy(self) -> F64 {
  var bits = 0.0
  @each_run(run => {
    chance = F64(run.weight) / F64(total_weight)
    bits -= F64(run.count) * chance * chance.log2()
  })

  bits
}

// Visits the runs in the order of their candidates.
fn Beliefs.each_run(self, visit: fn(Run)) {
  for run in @low.runs { visit(run) }
  for run in reverse @high.runs { visit(run) }
}

// Whatever the other side loses goes to the one that was heard, so rounding can't change the total.
fn reweight(edit heard: Side, edit other: Side, noise: Noise) {
  weight_before = other.weight
  other.shrink(doubt_factor(heard.weight, noise))
  heard.grow(weight_before - other.weight)
}

// Bayes' multiplier for the side that wasn't heard: the chance of mishearing, divided by the chance
// of hearing this knock at all. It's rounded down.
fn doubt_factor(heard_weight: Int, noise: Noise) -> Int {
  require 1 <= heard_weight <= total_weight

  evidence = i128(heard_weight) * (100 - noise) + i128(total_weight - heard_weight) * noise
  Int(((i128(total_weight) * noise) << factor_bits) / evidence)
}

// The exact median usually falls inside a candidate. That candidate goes whole to the side that
// makes the split more even, or to the high side if it makes no difference.
fn balance(edit low: Side, edit high: Side) {
  if low.weight > high.weight {
    low.give_excess(edit high, on_tie: true)
  } else {
    high.give_excess(edit low, on_tie: false)
  }
}
