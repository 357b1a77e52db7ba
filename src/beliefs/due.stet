// A candidate's due is what Bayes' rule gives it unrounded. This says how near an update has to
// come to that, and why it does. None of it is compiled.
part of beliefs

// Whether each candidate has what Bayes' rule gives it. It says nothing of how weights are rounded.
spec fn are_given_their_due(
  before: [Int],
  after: [Int],
  median: Int,
  heard: Knock,
  noise: Noise,
) -> Bool {
  if after.size != before.size or not 0 <= median <= before.size { return false }
  (if_low, if_high) = (likelihood(heard, :low, noise), likelihood(heard, :high, noise))
  evidence = before[..median].sum() * if_low + before[median..].sum() * if_high
  every at, weight in before {
    is_due(after[at], weight, if at < median { if_low } else { if_high }, evidence)
  }
}

// It may be out by a trillionth, however light it is. It may also be a unit over, but never under.
spec fn is_due(given: Int, weight: Int, chance: Int, evidence: Int) -> Bool {
  due = weight * total_weight * chance
  is_within(due - given * evidence, due) and is_within((given - 1) * evidence - due, due)
}

spec fn is_within(error: Int, due: Int) -> Bool { 1_000_000_000_000 * error <= due }

proof fn updating_gives_the_due(
  before: [Int],
  after: [Int],
  median: Int,
  heard: Knock,
  noise: Noise,
) {
  require 0 <= median <= before.size == after.size, runs.are_weights(before)
  require total_weight - 2 * max_loan <= before.sum(),
    before[..median].sum() >= ample,
    before[median..].sum() >= ample
  require is_updated(before, after, median, heard, noise)
  claim are_given_their_due(before, after, median, heard, noise)

  favored = favored_by(heard, noise)
  other = opposite(favored)
  errors = likelihood(heard, other, noise)
  reweighting_gives_the_due(
    facing(favored, before, median),
    facing(other, before, median),
    facing(favored, after, median),
    facing(other, after, median),
    errors,
  )

  (if_low, if_high) = (likelihood(heard, :low, noise), likelihood(heard, :high, noise))
  evidence = before[..median].sum() * if_low + before[median..].sum() * if_high
  prove have_due(before[..median], after[..median], if_low, evidence)
  prove have_due(before[median..].reversed(), after[median..].reversed(), if_high, evidence)
  prove every at in 0..median { is_due(after[at], before[at], if_low, evidence) }
  prove every at in median..before.size {
    before[at] == before[median..].reversed()[before.size - 1 - at]
      and after[at] == after[median..].reversed()[before.size - 1 - at]
      and is_due(after[at], before[at], if_high, evidence)
  }
}

spec fn have_due(before: [Int], after: [Int], chance: Int, evidence: Int) -> Bool {
  after.size == before.size
    and every at, weight in before { is_due(after[at], weight, chance, evidence) }
}

proof fn reweighting_gives_the_due(
  favored: [Int],
  other: [Int],
  new_favored: [Int],
  new_other: [Int],
  errors: Int,
) {
  require 0 <= errors <= 49, favored.sum() >= ample
  require total_weight - 2 * max_loan <= favored.sum() + other.sum() <= total_weight
  require runs.are_weights(favored), runs.are_weights(other)
  require is_reweighted(favored, other, new_favored, new_other, errors)

  spec evidence = favored.sum() * (100 - errors) + other.sum() * errors
  claim have_due(other, new_other, errors, evidence)
  claim have_due(favored, new_favored, 100 - errors, evidence)

  doubt = (favored.sum() + other.sum()) * errors * factor_one / evidence

  // The other side's factor is nearly right, and so each of its weights is too.
  doubt_is_nearly_right(favored.sum(), other.sum(), errors, evidence, doubt)
  scaling_gives_the_due(other, doubt, errors, evidence)

  runs.scaling_is_close(other, doubt)
  shared = total_weight - new_other.sum() - favored.size
  growth_is_nearly_right(favored.sum(), other.sum(), errors, evidence, doubt, shared)

  // The favored side then goes just as the other did.
  scaling_gives_the_due(favored, shared * factor_one / favored.sum(), 100 - errors, evidence)
}

// Whether a factor is within a trillionth of Bayes' own.
spec fn is_nearly_right(factor: Int, chance: Int, evidence: Int) -> Bool {
  due = total_weight * chance * factor_one
  factor >= 0
    and evidence >= 1
    and is_within(due - factor * evidence, due)
    and is_within(factor * evidence - due, due)
}

// Rounding adds at most a unit to a weight, which is otherwise as near to its due as the factor is.
proof fn scaling_gives_the_due(weights: [Int], factor: Int, chance: Int, evidence: Int) {
  require runs.are_weights(weights), is_nearly_right(factor, chance, evidence)
  claim have_due(weights, scaled(weights, factor), chance, evidence)

  prove every weight in weights {
    is_due(scaled_weight(weight, factor), weight, chance, evidence)
  } by {
    weight_has_its_due(weight, factor, chance, evidence)
  }
}

proof fn weight_has_its_due(weight: Int, factor: Int, chance: Int, evidence: Int) {
  require weight >= 1, is_nearly_right(factor, chance, evidence)
  claim is_due(scaled_weight(weight, factor), weight, chance, evidence)

  (given, exact) = (scaled_weight(weight, factor), weight * factor * evidence)
  due = weight * total_weight * chance * factor_one
  prove exact <= given * factor_one * evidence
  prove is_within(due - exact, due)
}

spec fn is_doubt(favored: Int, other: Int, errors: Int, evidence: Int, doubt: Int) -> Bool {
  0 <= errors <= 49
    and favored >= ample
    and other >= 0
    and total_weight - 2 * max_loan <= favored + other <= total_weight
    and evidence == favored * (100 - errors) + other * errors
    and evidence >= 1
    and doubt == (favored + other) * errors * factor_one / evidence
}

proof fn doubt_is_nearly_right(favored: Int, other: Int, errors: Int, evidence: Int, doubt: Int) {
  require is_doubt(favored, other, errors, evidence, doubt)
  claim is_nearly_right(doubt, errors, evidence)
  claim doubt <= factor_one and evidence <= total_weight * (100 - errors)
  claim doubt * evidence <= total_weight * errors * factor_one
  claim (total_weight - 2 * max_loan) * errors * factor_one <= (doubt + 1) * evidence

  prove (favored + other) * errors <= evidence <= total_weight * (100 - errors)
  prove 0 <= (favored + other) * errors * factor_one - doubt * evidence < evidence
}

// The favored side shares out all of its due but for a unit for each candidate, on either side. It
// also gets what the other side's factor rounds away, and what was on loan.
proof fn growth_is_nearly_right(
  favored: Int,
  other: Int,
  errors: Int,
  evidence: Int,
  doubt: Int,
  shared: Int,
) {
  require is_doubt(favored, other, errors, evidence, doubt)
  require (total_weight - shared - 2 * max_candidates) * factor_one <= other * doubt
  require other * doubt <= (total_weight - shared) * factor_one

  spec growth = shared * factor_one / favored
  claim is_nearly_right(growth, 100 - errors, evidence)

  doubt_is_nearly_right(favored, other, errors, evidence, doubt)
  due = total_weight * (100 - errors) * factor_one
  prove other * doubt <= other * factor_one

  // The units that were held back are worth at most this much of the factor.
  slack = 2 * max_candidates * factor_one / ample + 1
  prove (total_weight * factor_one - other * doubt) * evidence
    <= (growth + slack) * favored * evidence
  prove due <= (growth + slack) * evidence

  // Each unit of the other side's weight gives up at most this much more than it should.
  spill = 2 * max_loan * 49 * factor_one + 100 * total_weight
  prove growth * favored <= total_weight * factor_one - other * doubt
  prove growth * favored * evidence <= (total_weight * factor_one - other * doubt) * evidence
  prove other * (total_weight * errors * factor_one - spill) <= other * doubt * evidence
  prove favored * growth * evidence <= favored * (due + total_weight / ample * spill)
}
