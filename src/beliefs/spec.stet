// The terms that the claims in beliefs.stet are written in, and the lemmas that tie them to the two
// sides. They check the code, which calls none of them.
part of beliefs

// Each candidate's weight, as the runs hold it.
pub spec fn Beliefs.weights(self) -> [Int] { in_order(@low.candidates(), @high.candidates()) }

// The same, without the loan that makes up the total at one end. That takes no part in the next
// update.
pub spec fn Beliefs.earned(self) -> [Int] { add_to_ends(@weights(), -@low.loan(), -@high.loan()) }

spec fn add_to_ends(weights: [Int], first: Int, last: Int) -> [Int] {
  if weights.size < 2 { return weights }
  end = weights.size - 1
  [weights[0] + first] + weights[1..end] + [weights[end] + last]
}

// Makes up the total at the favored end.
spec fn with_loan(earned: [Int], favored: Knock) -> [Int] {
  loan = total_weight - earned.sum()
  if favored == :low { add_to_ends(earned, loan, 0) } else { add_to_ends(earned, 0, loan) }
}

// What the candidates on one side of a median weigh together.
pub spec fn weight_on(knock: Knock, weights: [Int], median: Int) -> Int {
  require 0 <= median <= weights.size

  if knock == :low { weights[..median].sum() } else { weights[median..].sum() }
}

// The candidates on one side of a median, from the furthest to the nearest.
spec fn facing(knock: Knock, weights: [Int], median: Int) -> [Int] {
  if not 0 <= median <= weights.size { return [] }
  if knock == :low { weights[..median] } else { weights[median..].reversed() }
}

// How many times in a hundred a knock that was `meant` is heard as `heard`.
spec fn likelihood(heard: Knock, meant: Knock, noise: Noise) -> Int {
  if heard == meant { 100 - noise } else { noise }
}

// The side that better explains what was heard.
pub spec fn favored_by(heard: Knock, noise: Noise) -> Knock {
  if likelihood(heard, :low, noise) > likelihood(heard, :high, noise) { :low } else { :high }
}

spec fn is_updated(before: [Int], after: [Int], median: Int, heard: Knock, noise: Noise) -> Bool {
  favored = favored_by(heard, noise)
  is_favored(before, after, median, favored, likelihood(heard, opposite(favored), noise))
}

spec fn opposite(knock: Knock) -> Knock {
  if knock == :low { :high } else { :low }
}

spec fn is_favored(before: [Int], after: [Int], median: Int, favored: Knock, errors: Int) -> Bool {
  other = opposite(favored)
  is_reweighted(
    facing(favored, before, median),
    facing(other, before, median),
    facing(favored, after, median),
    facing(other, after, median),
    errors,
  )
}

// The other side shrinks by Bayes' rule, and the favored one grows to make up the total.
spec fn is_reweighted(
  favored: [Int],
  other: [Int],
  new_favored: [Int],
  new_other: [Int],
  errors: Int,
) -> Bool {
  evidence = favored.sum() * (100 - errors) + other.sum() * errors
  evidence >= 1
    and new_other == scaled(other, (favored.sum() + other.sum()) * errors * factor_one / evidence)
    and new_favored == side.grown(favored, total_weight - new_other.sum())
}

spec fn is_balanced(low: Side, high: Side) -> Bool {
  not low.has_excess(high.weight, on_tie: true) and not high.has_excess(low.weight, on_tie: false)
}

// The stopping rule. It spells out the margin, so that a slip in `margin_bits` can't change both.
spec fn beats(weight: Int, odds: Int) -> Bool {
  weight * (1 << 20) > (total_weight - weight) * odds * ((1 << 20) + 1)
}

// Each side has far more weight than rounding can give or take.
pub spec fn Beliefs.can_learn(self) -> Bool {
  @low.weight - @low.loan() >= ample and @high.weight - @high.loan() >= ample
}

// Until the longest odds are beaten, the leader's rivals have about a millionth of the weight or
// more, and the lighter side has at least half of that. That's a little over one part in 2^21.
const ample = total_weight >> 21

// How far below 1 the doubted side's factor is, at the least, when the favored side is ample. Even
// at 49% it's by a fiftieth of the favored side's share, and this takes a sixty-fourth.
const least_loss = factor_one / (total_weight / ample) / 64

// A liar's knock is taken as the opposite knock is at the table that it mirrors, weight for weight.
// Nothing calls this. It's here for its claim, which compares two updates, and it can't be a lemma
// because an update edits the beliefs.
pub fn mirrors(take wary: Beliefs, heard: Knock, noise: Noise) -> ProofOnly<Bool> {
  claim result

  var trusting = copy wary
  wary.update(heard, noise)
  trusting.update(if heard == :low { :high } else { :low }, 100 - noise)
  proof_only(wary.weights() == trusting.weights())
}

proof fn sides_make_the_weights(low: Side, high: Side) {
  spec weights = in_order(low.candidates(), high.candidates())
  claim weights.size == low.count + high.count and every weight in weights { weight >= 1 }
  claim weights[..low.count].sum() == low.weight and weights[low.count..].sum() == high.weight
  claim weights.sum() == low.weight + high.weight
  claim facing(:low, weights, low.count) == low.candidates()
    and facing(:high, weights, low.count) == high.candidates()
}

proof fn sides_make_the_earned(low: Side, high: Side) {
  require low.weight + high.weight <= total_weight, low.count + high.count <= max_candidates

  spec weights = in_order(low.candidates(), high.candidates())
  spec earned = add_to_ends(weights, -low.loan(), -high.loan())
  claim earned == in_order(low.earned(), high.earned())
  claim facing(:low, earned, low.count) == low.earned()
    and facing(:high, earned, low.count) == high.earned()
  claim earned[..low.count].sum() == low.weight - low.loan()
  claim earned[low.count..].sum() == high.weight - high.loan()
  claim weights == add_to_ends(earned, low.loan(), high.loan())
  claim runs.are_weights(earned) and low.loan() + high.loan() <= 2 * max_loan

  prove low.loan() < low.candidates()[0] and high.loan() < high.candidates()[0]
  prove earned == in_order(low.earned(), high.earned())
  prove earned[..low.count] == low.earned() and earned[low.count..] == high.earned().reversed()
}

proof fn median_divides_the_weight(beliefs: Beliefs, candidate: Int) {
  spec (weights, median) = (beliefs.weights(), beliefs.low.count)

  require 0 <= candidate < weights.size

  claim (candidate < median) == (2 * weights[..candidate].sum() + weights[candidate] < total_weight)

  prove weights[..median].sum() == weights[..median - 1].sum() + weights[median - 1]
}
