// What the sitters believe about the next word: a weight for each candidate, numbered from 0.
//
// This file has the update and the stopping rule. Its parts have their specification, and the sums
// that only `watch` needs.
part beliefs/spec, beliefs/due, beliefs/sums

import ./channel { ErrorRate, Knock, Noise }
import ./conditions { Odds }
import ./factor { Factor, factor_one, ratio, scaled, scaled_weight }
import ./runs
import ./side { Side, in_order }
import ./weights { Run, max_candidates, max_loan, total_weight, weight_bits }

must not panic

// The median lies between the two sides. `heard` is every knock that they've been updated by.
pub type Beliefs { low: Side, high: Side, pub readonly heard: ProofOnly<List<Knock>> }
  // The beliefs add up to the same total, and nobody is ruled out.
  claim @low.weight + @high.weight == total_weight
  claim @weights().sum() == total_weight
  claim every weight in @weights() { weight >= 1 }

  // Each side has a candidate, and moving the median wouldn't make the split more even.
  claim @low.count + @high.count <= max_candidates
  claim is_balanced(@low, @high)

// Begins with no candidate favored, by more than one unit of rounding.
pub fn Beliefs.new(count: Int) -> Beliefs {
  require 2 <= count <= max_candidates
  claim result.count() == count and result.heard == []
  claim result.earned() == result.weights()
  claim every weight in result.weights() { 0 <= weight - total_weight / count <= 1 }
  claim terminates

  var low = Side.even(count)
  var high = low.split()
  balance(edit low, edit high)
  Beliefs { low, high, heard: proof_only([]) }
}

pub fn Beliefs.count(self) -> Int {
  claim result == @weights().size

  @low.count + @high.count
}

// How many candidates are on the low side.
pub fn Beliefs.median(self) -> Int { @low.count }

// This lets a check make sure that it has met a pool.
pub fn Beliefs.has_pool(self) -> Bool { @low.has_pool() or @high.has_pool() }

// All of the runs, in the candidates' order.
pub fn Beliefs.runs(self) -> List<Run> { @low.runs() + @high.runs().reversed() }

pub fn Beliefs.side_of(self, candidate: Int) -> Knock {
  // A candidate is low if its own middle comes before half of the weight.
  claim if 0 <= candidate < @count() {
    (result == :low) == (2 * @weights()[..candidate].sum() + @weights()[candidate] < total_weight)
  }

  claim (result == :low) == (candidate < @median())

  proof if 0 <= candidate < @count() { median_divides_the_weight(self, candidate) }
  if candidate < @low.count { :low } else { :high }
}

// Reweights the two sides by Bayes' rule, and finds the new median.
pub inline fn Beliefs.update(edit self, heard: Knock, noise: Noise) {
  spec median = old @median()
  spec favored = favored_by(heard, noise)
  claim @count() == old @count() and @heard == old @heard + [heard]
  claim terminates

  // It's just what weighing each candidate separately would give.
  claim is_updated(old @earned(), @earned(), median, heard, noise)
  claim @weights() == with_loan(@earned(), favored)

  // Until the sitters are convinced, rounding neither wears a candidate down nor builds it up.
  claim if (old self).convincing(1_000_000) is none {
    are_given_their_due(old @earned(), @earned(), median, heard, noise)
  }

  // The favored side is the one that gains, as it must until the sitters are convinced.
  claim weight_on(favored, @weights(), median) >= weight_on(favored, old @weights(), median)
  claim if old @can_learn() {
    weight_on(favored, @weights(), median) > weight_on(favored, old @weights(), median)
  }

  spec before = @earned()
  proof sides_make_the_earned(@low, @high)
  @favor(channel.interpret(heard, noise), channel.error_rate(noise))
  proof if old @can_learn() {
    updating_gives_the_due(before, @earned(), median, heard, noise)
  }

  @heard = proof_only(@heard + [heard])
}

// It's apart from `update`, so that a sitting can work out its error rate once.
fn Beliefs.favor(edit self, favored: Knock, errors: ErrorRate) {
  spec median = old @median()
  claim @count() == old @count() and @heard == old @heard
  claim terminates
  claim is_favored(old @earned(), @earned(), median, favored, errors)
  claim @weights() == with_loan(@earned(), favored)
  claim weight_on(favored, @weights(), median) >= weight_on(favored, old @weights(), median)
  claim if old @can_learn() {
    weight_on(favored, @weights(), median) > weight_on(favored, old @weights(), median)
  }

  proof sides_make_the_weights(@low, @high)
  proof sides_make_the_earned(@low, @high)
  @low.repay()
  @high.repay()
  match favored {
    :low => reweight(edit @low, edit @high, errors)
    :high => reweight(edit @high, edit @low, errors)
  }

  proof sides_make_the_weights(@low, @high)
  proof sides_make_the_earned(@low, @high)
  balance(edit @low, edit @high)
}

// The candidate by the median on the heavier side, and its weight. Any stretch of candidates that
// has over half of the weight includes it.
pub inline fn Beliefs.leader(self) -> (Int, i128) {
  claim 0 <= result.0 < @count() and result.1 == @weights()[result.0]
  claim (@low.weight - @high.weight).abs() <= result.1 <= total_weight
  claim every at, weight in @weights() { at == result.0 or 2 * weight <= total_weight }

  if @low.weight > @high.weight {
    (@low.count - 1, @low.nearest_weight())
  } else {
    (@low.count, @high.nearest_weight())
  }
}

// Returns the candidate that outweighs all the others by clearly more than `odds`, if one does.
pub fn Beliefs.convincing(self, odds: Odds) -> Int? {
  claim if result is some(word) { 0 <= word < @count() and beats(@weights()[word], odds) }
  claim if result is none {
    every weight in @weights() { not beats(weight, odds) }
  }

  claim if result is none { @can_learn() }
  claim terminates

  (candidate, weight) = @leader()
  prove every other in @weights() { other == weight or not beats(other, odds) }

  tie = (total_weight - weight) * odds
  if weight > tie + (tie >> margin_bits) { candidate } else { none }
}

// A word needs one part in 2^20 more than the odds, so that rounding can't turn a tie into a win. A
// knock can put a weight out by a trillionth, so this covers a million knocks.
const margin_bits = 20

// Whatever the other side loses goes to the favored one, so rounding can't change the total.
inline fn reweight(edit favored: Side, edit other: Side, errors: ErrorRate) {
  proved require favored.weight + other.weight <= total_weight
  proved require favored.loan() == 0, other.loan() == 0
  claim favored.count == old favored.count and other.count == old other.count
  claim favored.weight + other.weight == total_weight and other.loan() == 0
  claim is_reweighted(
    old favored.candidates(),
    old other.candidates(),
    favored.earned(),
    other.earned(),
    errors,
  )
  claim other.weight <= old other.weight
  claim if old favored.weight >= ample and old other.weight >= ample {
    other.weight < old other.weight
  }

  doubt = doubt_factor(favored.weight, other.weight, errors)
  prove if favored.weight >= ample and other.weight >= ample {
    other.weight * doubt.value() + other.count * factor_one < other.weight * factor_one
  }

  other.shrink(doubt)
  prove other.earned() == other.candidates()
  favored.grow(total_weight - favored.weight - other.weight)
}

// Bayes' multiplier for the side that isn't favored: the chance of being misled, divided by the
// chance of hearing this knock at all. It's rounded down.
inline fn doubt_factor(favored: i128, other: i128, errors: ErrorRate) -> Factor {
  proved require favored >= 1, other >= 1, favored + other <= total_weight
  claim result.value() < factor_one
  claim if favored >= ample { result.value() <= factor_one - least_loss }
  claim result.value()
    == (favored + other) * errors * factor_one / (favored * (100 - errors) + other * errors)

  evidence = favored * (100 - errors) + other * errors
  factor = ratio((favored + other) * errors, evidence)
  prove factor.value() * evidence <= (favored + other) * errors * factor_one
  factor
}

// The exact median usually falls inside a candidate. That candidate goes whole to the side that
// makes the split more even, or to the high side if it makes no difference.
inline fn balance(edit low: Side, edit high: Side) {
  proved require low.count + high.count <= max_candidates, low.weight + high.weight == total_weight
  claim in_order(low.candidates(), high.candidates())
    == in_order(old low.candidates(), old high.candidates())
  claim low.count + high.count == old low.count + old high.count
  claim low.weight + high.weight == old low.weight + old high.weight
  claim is_balanced(low, high)
  claim low.loan() == old low.loan() and high.loan() == old high.loan()

  if low.weight > high.weight {
    low.give_excess(edit high, on_tie: true)
  } else {
    high.give_excess(edit low, on_tie: false)
  }
}
