// Why an update gives every candidate its due. None of this is compiled.
part of beliefs

proof fn updating_gives_the_due(
  before: [Int],
  after: [Int],
  median: Int,
  heard: Knock,
  noise: Noise,
) {
  require 0 <= median <= before.size == after.size, runs.are_weights(before)
  require before.sum() == total_weight,
    before[..median].sum() >= ample,
    before[median..].sum() >= ample
  require is_updated(before, after, median, heard, noise)
  claim are_given_their_due(before, after, median, heard, noise)

  favored = favored_by(heard, noise)
  other = opposite(favored)
  errors = likelihood(heard, other, noise)
  reweighting_gives_the_due(
    facing(favored, before, median),
    facing(other, before, median),
    facing(favored, after, median),
    facing(other, after, median),
    errors,
  )

  (if_low, if_high) = (likelihood(heard, :low, noise), likelihood(heard, :high, noise))
  evidence = before[..median].sum() * if_low + before[median..].sum() * if_high
  prove have_due(before[..median], after[..median], if_low, evidence)
  prove have_due(before[median..].reversed(), after[median..].reversed(), if_high, evidence)
  prove every at in 0..median {
    is_nearly(after[at] * evidence, before[at] * total_weight * if_low)
  }

  prove every at in median..before.size {
    before[at] == before[median..].reversed()[before.size - 1 - at]
      and after[at] == after[median..].reversed()[before.size - 1 - at]
      and is_nearly(after[at] * evidence, before[at] * total_weight * if_high)
  }
}

spec fn have_due(before: [Int], after: [Int], chance: Int, evidence: Int) -> Bool {
  after.size == before.size and every at, weight in before {
    is_nearly(after[at] * evidence, weight * total_weight * chance)
  }
}

proof fn reweighting_gives_the_due(
  favored: [Int],
  other: [Int],
  new_favored: [Int],
  new_other: [Int],
  errors: Int,
) {
  require 0 <= errors <= 49, favored.sum() >= ample, favored.sum() + other.sum() == total_weight
  require runs.are_weights(favored), runs.are_weights(other)
  require is_reweighted(favored, other, new_favored, new_other, errors)

  spec evidence = favored.sum() * (100 - errors) + other.sum() * errors
  claim have_due(other, new_other, errors, evidence)
  claim have_due(favored, new_favored, 100 - errors, evidence)

  doubt = total_weight * errors * one / evidence
  scaling_gives_the_due(other, doubt, errors, evidence)

  runs.scaling_is_close(other, doubt)
  shared = total_weight - new_other.sum() - favored.size
  growth = shared * one / favored.sum()
  growth_is_nearly_right(favored.sum(), other.sum(), errors, doubt, shared, evidence)
  scaling_gives_the_due(favored, growth, 100 - errors, evidence)
}

// Rounding up only adds to a weight, so it's as near to its due as the factor is.
proof fn scaling_gives_the_due(weights: [Int], factor: Int, chance: Int, evidence: Int) {
  require runs.are_weights(weights), factor >= 0, evidence >= 1
  require is_nearly(factor * evidence, total_weight * chance * one)
  claim have_due(weights, scaled(weights, factor), chance, evidence)

  prove every weight in weights {
    is_nearly(scaled_weight(weight, factor) * evidence, weight * total_weight * chance)
  } by {
    weight_has_its_due(weight, factor, chance, evidence)
  }
}

proof fn weight_has_its_due(weight: Int, factor: Int, chance: Int, evidence: Int) {
  require weight >= 1, factor >= 0, evidence >= 1
  require is_nearly(factor * evidence, total_weight * chance * one)
  claim is_nearly(scaled_weight(weight, factor) * evidence, weight * total_weight * chance)

  prove scaled_weight(weight, factor) * one * evidence >= weight * factor * evidence
  prove is_nearly(weight * factor * evidence, weight * total_weight * chance * one)
}

// The favored side shares out all of its due but for a unit for each candidate, on either side.
proof fn growth_is_nearly_right(
  favored: Int,
  other: Int,
  errors: Int,
  doubt: Int,
  shared: Int,
  evidence: Int,
) {
  spec growth = shared * one / favored

  require evidence == favored * (100 - errors) + other * errors
  require 0 <= errors <= 49, favored >= ample, other >= 0, favored + other == total_weight
  require 0 <= doubt, doubt * evidence <= total_weight * errors * one
  require (total_weight - shared - 2 * max_candidates) * one <= other * doubt

  claim growth >= 0 and is_nearly(growth * evidence, total_weight * (100 - errors) * one)

  prove 1 <= evidence <= total_weight * (100 - errors) and evidence >= total_weight * errors
  prove doubt <= one
  prove other * doubt <= other * one

  // The units that were held back are worth at most this much of the factor.
  slack = 2 * max_candidates * one / ample + 1
  prove (total_weight * one - other * doubt) * evidence <= (growth + slack) * favored * evidence
  prove other * doubt * evidence <= other * total_weight * errors * one
  prove favored * total_weight * (100 - errors) * one <= favored * (growth + slack) * evidence
}
