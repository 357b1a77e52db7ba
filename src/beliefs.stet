// What the sitters believe about the next word: a weight for each candidate, numbered from 0.
part due

import ./channel { ErrorRate, Knock, Noise }
import ./conditions { Odds }
import ./factor { Factor, one, ratio, scaled, scaled_weight }
import ./runs
import ./side { Run, Side, in_order, max_candidates, most_lent, total_weight }

must not panic

// The median lies between the two sides. `heard` is every knock that they've been updated by.
pub type Beliefs { low: Side, high: Side, pub readonly heard: ProofOnly<List<Knock>> }
  // The beliefs add up to the same total, and nobody is ruled out.
  claim @low.weight + @high.weight == total_weight
  claim @weights().sum() == total_weight
  claim every weight in @weights() { weight >= 1 }

  // Each side has a candidate, and moving the median wouldn't make the split more even.
  claim @low.count + @high.count <= max_candidates
  claim is_balanced(@low, @high)

spec fn is_balanced(low: Side, high: Side) -> Bool {
  not low.has_excess(high.weight, on_tie: true) and not high.has_excess(low.weight, on_tie: false)
}

// Each candidate's weight, as the runs hold it.
pub spec fn Beliefs.weights(self) -> [Int] { in_order(@low.candidates(), @high.candidates()) }

// The same, without what rounding left over from the last knock. That's lent to a candidate at one
// end, so that the total is exact, and takes no part in the next update.
pub spec fn Beliefs.earned(self) -> [Int] {
  add_to_ends(@weights(), -@low.stack.loan, -@high.stack.loan)
}

spec fn add_to_ends(weights: [Int], first: Int, last: Int) -> [Int] {
  if weights.size < 2 { return weights }
  end = weights.size - 1
  [weights[0] + first] + weights[1..end] + [weights[end] + last]
}

// Makes up the total at the favored end.
spec fn with_loan(earned: [Int], favored: Knock) -> [Int] {
  loan = total_weight - earned.sum()
  if favored == :low { add_to_ends(earned, loan, 0) } else { add_to_ends(earned, 0, loan) }
}

// What the candidates on one side of a median weigh together.
pub spec fn weight_on(knock: Knock, weights: [Int], median: Int) -> Int {
  require 0 <= median <= weights.size

  if knock == :low { weights[..median].sum() } else { weights[median..].sum() }
}

// The candidates on one side of a median, from the furthest to the nearest.
spec fn facing(knock: Knock, weights: [Int], median: Int) -> [Int] {
  if not 0 <= median <= weights.size { return [] }
  if knock == :low { weights[..median] } else { weights[median..].reversed() }
}

// How many times in a hundred a knock that was `meant` is heard as `heard`.
spec fn likelihood(heard: Knock, meant: Knock, noise: Noise) -> Int {
  if heard == meant { 100 - noise } else { noise }
}

// The side that better explains what was heard.
pub spec fn favored_by(heard: Knock, noise: Noise) -> Knock {
  if likelihood(heard, :low, noise) > likelihood(heard, :high, noise) { :low } else { :high }
}

spec fn is_updated(before: [Int], after: [Int], median: Int, heard: Knock, noise: Noise) -> Bool {
  favored = favored_by(heard, noise)
  is_favored(before, after, median, favored, likelihood(heard, opposite(favored), noise))
}

spec fn opposite(knock: Knock) -> Knock {
  if knock == :low { :high } else { :low }
}

spec fn is_favored(before: [Int], after: [Int], median: Int, favored: Knock, errors: Int) -> Bool {
  other = opposite(favored)
  is_reweighted(
    facing(favored, before, median),
    facing(other, before, median),
    facing(favored, after, median),
    facing(other, after, median),
    errors,
  )
}

// The other side shrinks by Bayes' rule, and the favored one grows to make up the total.
spec fn is_reweighted(
  favored: [Int],
  other: [Int],
  new_favored: [Int],
  new_other: [Int],
  errors: Int,
) -> Bool {
  evidence = favored.sum() * (100 - errors) + other.sum() * errors
  evidence >= 1
    and new_other == scaled(other, (favored.sum() + other.sum()) * errors * one / evidence)
    and new_favored == side.grown(favored, total_weight - new_other.sum())
}

// Whether each candidate has what Bayes' rule gives it. It says nothing of how weights are rounded.
spec fn are_given_their_due(
  before: [Int],
  after: [Int],
  median: Int,
  heard: Knock,
  noise: Noise,
) -> Bool {
  if after.size != before.size or not 0 <= median <= before.size { return false }
  (if_low, if_high) = (likelihood(heard, :low, noise), likelihood(heard, :high, noise))
  evidence = before[..median].sum() * if_low + before[median..].sum() * if_high
  every at, weight in before {
    is_due(after[at], weight, if at < median { if_low } else { if_high }, evidence)
  }
}

// It may be out by a trillionth, however light it is. It may also be a unit over, but never under.
spec fn is_due(given: Int, weight: Int, chance: Int, evidence: Int) -> Bool {
  due = weight * total_weight * chance
  is_within(due - given * evidence, due) and is_within((given - 1) * evidence - due, due)
}

spec fn is_within(error: Int, due: Int) -> Bool { 1_000_000_000_000 * error <= due }

// Each side has far more weight than rounding can give or take.
pub spec fn Beliefs.can_learn(self) -> Bool {
  @low.weight - @low.stack.loan >= ample and @high.weight - @high.stack.loan >= ample
}

const ample = total_weight >> 21

proof fn sides_make_the_weights(low: Side, high: Side) {
  spec weights = in_order(low.candidates(), high.candidates())
  claim weights.size == low.count + high.count and every weight in weights { weight >= 1 }
  claim weights[..low.count].sum() == low.weight and weights[low.count..].sum() == high.weight
  claim weights.sum() == low.weight + high.weight
  claim facing(:low, weights, low.count) == low.candidates()
    and facing(:high, weights, low.count) == high.candidates()
}

proof fn sides_make_the_earned(low: Side, high: Side) {
  require low.weight + high.weight <= total_weight, low.count + high.count <= max_candidates

  spec weights = in_order(low.candidates(), high.candidates())
  spec earned = add_to_ends(weights, -low.stack.loan, -high.stack.loan)
  claim earned == in_order(low.earned(), high.earned())
  claim facing(:low, earned, low.count) == low.earned()
    and facing(:high, earned, low.count) == high.earned()
  claim earned[..low.count].sum() == low.weight - low.stack.loan
  claim earned[low.count..].sum() == high.weight - high.stack.loan
  claim weights == add_to_ends(earned, low.stack.loan, high.stack.loan)
  claim runs.are_weights(earned) and low.stack.loan + high.stack.loan <= 2 * most_lent

  prove low.stack.loan < low.candidates()[0] and high.stack.loan < high.candidates()[0]
  prove earned == in_order(low.earned(), high.earned())
  prove earned[..low.count] == low.earned() and earned[low.count..] == high.earned().reversed()
}

// It takes about a millionth more than the odds, so that rounding can't turn a tie into a win.
spec fn beats(weight: Int, odds: Int) -> Bool {
  weight * (1 << 20) > (total_weight - weight) * odds * ((1 << 20) + 1)
}

// Begins with no candidate favored, by more than one unit of rounding.
pub fn Beliefs.new(count: Int) -> Beliefs {
  require 2 <= count <= max_candidates
  claim result.count() == count and result.heard == []
  claim result.earned() == result.weights()
  claim every weight in result.weights() { 0 <= weight - total_weight / count <= 1 }
  claim terminates

  var low = Side.even(count)
  var high = low.split()
  balance(edit low, edit high)
  Beliefs { low, high, heard: proof_only([]) }
}

pub fn Beliefs.count(self) -> Int {
  claim result == @weights().size

  @low.count + @high.count
}

// How many candidates are on the low side.
pub fn Beliefs.median(self) -> Int { @low.count }

// This lets a check make sure that it has met a pool.
pub fn Beliefs.has_pool(self) -> Bool { @low.stack.has_pool() or @high.stack.has_pool() }

// All of the runs, in the candidates' order.
pub fn Beliefs.runs(self) -> List<Run> { @low.runs() + @high.runs().reversed() }

pub fn Beliefs.side_of(self, candidate: Int) -> Knock {
  // A candidate is low if its own middle comes before half of the weight.
  claim if 0 <= candidate < @count() {
    (result == :low) == (2 * @weights()[..candidate].sum() + @weights()[candidate] < total_weight)
  }

  claim (result == :low) == (candidate < @median())

  proof if 0 <= candidate < @count() { median_divides_the_weight(self, candidate) }
  if candidate < @low.count { :low } else { :high }
}

proof fn median_divides_the_weight(beliefs: Beliefs, candidate: Int) {
  spec (weights, median) = (beliefs.weights(), beliefs.low.count)

  require 0 <= candidate < weights.size

  claim (candidate < median) == (2 * weights[..candidate].sum() + weights[candidate] < total_weight)

  prove weights[..median].sum() == weights[..median - 1].sum() + weights[median - 1]
}

// Reweights the two sides by Bayes' rule, and finds the new median.
pub inline fn Beliefs.update(edit self, heard: Knock, noise: Noise) {
  spec median = old @median()
  spec favored = favored_by(heard, noise)
  claim @count() == old @count() and @heard == old @heard + [heard]
  claim terminates

  // It's just what weighing each candidate separately would give.
  claim is_updated(old @earned(), @earned(), median, heard, noise)
  claim @weights() == with_loan(@earned(), favored)

  // Until the sitters are convinced, rounding neither wears a candidate down nor builds it up.
  claim if (old self).convincing(1_000_000) is none {
    are_given_their_due(old @earned(), @earned(), median, heard, noise)
  }

  // The favored side is the one that gains, as it must until the sitters are convinced.
  claim weight_on(favored, @weights(), median) >= weight_on(favored, old @weights(), median)
  claim if old @can_learn() {
    weight_on(favored, @weights(), median) > weight_on(favored, old @weights(), median)
  }

  spec before = @earned()
  proof sides_make_the_earned(@low, @high)
  @favor(channel.interpret(heard, noise), channel.error_rate(noise))
  proof if old @can_learn() {
    updating_gives_the_due(before, @earned(), median, heard, noise)
  }

  @heard = proof_only(@heard + [heard])
}

// It's apart from `update`, so that a sitting can work out its error rate once.
fn Beliefs.favor(edit self, favored: Knock, errors: ErrorRate) {
  spec median = old @median()
  claim @count() == old @count() and @heard == old @heard
  claim terminates
  claim is_favored(old @earned(), @earned(), median, favored, errors)
  claim @weights() == with_loan(@earned(), favored)
  claim weight_on(favored, @weights(), median) >= weight_on(favored, old @weights(), median)
  claim if old @can_learn() {
    weight_on(favored, @weights(), median) > weight_on(favored, old @weights(), median)
  }

  proof sides_make_the_weights(@low, @high)
  proof sides_make_the_earned(@low, @high)
  @low.repay()
  @high.repay()
  match favored {
    :low => reweight(edit @low, edit @high, errors)
    :high => reweight(edit @high, edit @low, errors)
  }

  proof sides_make_the_weights(@low, @high)
  proof sides_make_the_earned(@low, @high)
  balance(edit @low, edit @high)
}

// A liar's knock is taken as the opposite knock is at the table that it mirrors, weight for weight.
pub fn mirrors(take wary: Beliefs, heard: Knock, noise: Noise) -> ProofOnly<Bool> {
  claim result

  var trusting = copy wary
  wary.update(heard, noise)
  trusting.update(if heard == :low { :high } else { :low }, 100 - noise)
  proof_only(wary.weights() == trusting.weights())
}

// The candidate by the median on the heavier side, and its weight. Any stretch of candidates that
// has over half of the weight includes it.
pub inline fn Beliefs.leader(self) -> (Int, i128) {
  claim 0 <= result.0 < @count() and result.1 == @weights()[result.0]
  claim (@low.weight - @high.weight).abs() <= result.1 <= total_weight
  claim every at, weight in @weights() { at == result.0 or 2 * weight <= total_weight }

  if @low.weight > @high.weight {
    (@low.count - 1, @low.nearest_weight())
  } else {
    (@low.count, @high.nearest_weight())
  }
}

// Returns the candidate that outweighs all the others by clearly more than `odds`, if one does.
pub fn Beliefs.convincing(self, odds: Odds) -> Int? {
  claim if result is some(word) { 0 <= word < @count() and beats(@weights()[word], odds) }
  claim if result is none {
    every weight in @weights() { not beats(weight, odds) }
  }

  claim if result is none { @can_learn() }
  claim terminates

  (candidate, weight) = @leader()
  prove every other in @weights() { other == weight or not beats(other, odds) }

  tie = (total_weight - weight) * odds
  if weight > tie + (tie >> 20) { candidate } else { none }
}

// Finds the weights of 32 neighboring parts, of `1 << part_bits` candidates each, starting at the
// candidate `first`, and returns their sum. They have to reach the median, so that only the runs
// near it are visited.
pub fn Beliefs.weigh_parts(self, first: Int, part_bits: PartBits, edit totals: [i128]) -> i128 {
  require totals.size == parts
  require 0 <= first <= @median() <= first + (parts << part_bits) <= @count()

  spec span = 1 << part_bits
  claim result == @weights()[first..first + parts * span].sum()
  claim every k in 0..parts {
    totals[k] == @weights()[first + k * span..first + (k + 1) * span].sum()
  }

  below = @weights_below(first, 1 << part_bits)
  for k in 0..parts { totals[k] = below[k + 1] - below[k] }
  below[parts] - below[0]
}

pub const parts = 32
pub type PartBits = Int where 0 <= it <= 35

// The weight of all the candidates before each part, and before the end of the last.
inline fn Beliefs.weights_below(self, first: Int, span: Int) -> [i128; parts + 1] {
  proved require span >= 1, 0 <= first <= @median() <= first + parts * span <= @count()
  claim every k in 0..=parts { is_weight_below(result[k], @weights(), first + k * span) }

  // Each loop goes outward from the median, so its walk never has to turn back.
  lows = (@low.count - first) / span + 1
  var below = [i128(0); parts + 1], walk = @low.walk()
  for k in reverse 0..lows {
    invariant every i in k..lows { is_weight_below(below[i], @weights(), first + i * span) }

    proof sides_give_weight_below(self, first + k * span)
    below[k] = @low.outer_weight(first + k * span, edit walk)
  }

  walk = @high.walk()
  for k in lows..parts + 1 {
    invariant @high.has_walk(walk) and @count() - (first + k * span) <= walk.count

    proof sides_give_weight_below(self, first + k * span)
    below[k] = total_weight - @high.outer_weight(@count() - (first + k * span), edit walk)
  }

  below
}

spec fn is_weight_below(weight: Int, weights: [Int], end: Int) -> Bool {
  0 <= end <= weights.size and weight == weights[..end].sum() and 0 <= weight <= total_weight
}

proof fn sides_give_weight_below(beliefs: Beliefs, end: Int) {
  require 0 <= end <= beliefs.count()

  spec weight = if end <= beliefs.low.count {
    beliefs.low.candidates()[..end].sum()
  } else {
    total_weight - beliefs.high.candidates()[..beliefs.count() - end].sum()
  }

  claim is_weight_below(weight, beliefs.weights(), end)

  prove if end <= beliefs.low.count { beliefs.weights()[..end] == beliefs.low.candidates()[..end] }
  prove if end > beliefs.low.count {
    beliefs.weights()[end..] == beliefs.high.candidates()[..beliefs.count() - end].reversed()
  }
}

// How many bits the sitters have still to learn.
pub fn Beliefs.entropy(self) -> F64 { entropy_in(@low.runs()) + entropy_in(@high.runs()) }

// The entropy to within `entropy_error`, which is many times quicker.
pub simd fn Beliefs.rough_entropy(self) -> F64 {
  // It's worked out for every knock that's watched, so it mustn't copy the runs.
  claim never allocates

  (@low.stack.sum(rough_term) + @high.stack.sum(rough_term)) / F64(total_weight)
}

pub const entropy_error = 0.000_02

// A run's share of the entropy, times the total weight. A float's exponent is the whole part of its
// logarithm, and the polynomial gives the rest to within 0.000015.
inline fn rough_term(count: F64, weight: F64) -> F64 {
  exponent = F64.from_bits((weight.bits() >> 52) | F64(1 << 52).bits()) - F64((1 << 52) + 1023)
  x = F64.from_bits((weight.bits() & ((1 << 52) - 1)) | 1.0.bits()) - 1.0
  var slope = 0.046_384_32
  for coefficient in [-0.196_266_49, 0.417_592_48, -0.709_661_45, 1.441_965_44] {
    slope = slope.mul_add(x, coefficient)
  }

  count * weight * (104.0 - slope.mul_add(x, exponent))
}

fn entropy_in(side_runs: [Run]) -> F64 {
  var bits = 0.0
  for run in side_runs {
    chance = F64(run.weight) / F64(total_weight)
    bits -= F64(run.count) * chance * chance.log2()
  }

  bits
}

// Whatever the other side loses goes to the favored one, so rounding can't change the total.
inline fn reweight(edit favored: Side, edit other: Side, errors: ErrorRate) {
  proved require favored.weight + other.weight <= total_weight
  proved require favored.stack.loan == 0, other.stack.loan == 0
  claim favored.count == old favored.count and other.count == old other.count
  claim favored.weight + other.weight == total_weight and other.stack.loan == 0
  claim is_reweighted(
    old favored.candidates(),
    old other.candidates(),
    favored.earned(),
    other.earned(),
    errors,
  )
  claim other.weight <= old other.weight
  claim if old favored.weight >= ample and old other.weight >= ample {
    other.weight < old other.weight
  }

  doubt = doubt_factor(favored.weight, other.weight, errors)
  prove if favored.weight >= ample and other.weight >= ample {
    other.weight * doubt.value() + other.count * one < other.weight * one
  }

  other.shrink(doubt)
  prove other.earned() == other.candidates()
  favored.grow(total_weight - favored.weight - other.weight)
}

// Bayes' multiplier for the side that isn't favored: the chance of being misled, divided by the
// chance of hearing this knock at all. It's rounded down.
inline fn doubt_factor(favored: i128, other: i128, errors: ErrorRate) -> Factor {
  proved require favored >= 1, other >= 1, favored + other <= total_weight
  claim result.value() < one
  claim if favored >= ample { result.value() <= one - (one >> 27) }
  claim result.value()
    == (favored + other) * errors * one / (favored * (100 - errors) + other * errors)

  evidence = favored * (100 - errors) + other * errors
  factor = ratio((favored + other) * errors, evidence)
  prove factor.value() * evidence <= (favored + other) * errors * one
  factor
}

// The exact median usually falls inside a candidate. That candidate goes whole to the side that
// makes the split more even, or to the high side if it makes no difference.
inline fn balance(edit low: Side, edit high: Side) {
  proved require low.count + high.count <= max_candidates, low.weight + high.weight == total_weight
  claim in_order(low.candidates(), high.candidates())
    == in_order(old low.candidates(), old high.candidates())
  claim low.count + high.count == old low.count + old high.count
  claim low.weight + high.weight == old low.weight + old high.weight
  claim is_balanced(low, high)
  claim low.stack.loan == old low.stack.loan and high.stack.loan == old high.stack.loan

  if low.weight > high.weight {
    low.give_excess(edit high, on_tie: true)
  } else {
    high.give_excess(edit low, on_tie: false)
  }
}
