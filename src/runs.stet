// What runs of equal weight stand for. Claims speak of each candidate's own weight, so that they
// don't depend on how the runs are split, joined, padded or pooled. None of this is compiled.
import ./factor { can_scale, factor_one, scaled, scaled_weight }
import ./weights { max_candidates, total_weight }

// Each candidate's weight, in order, where `counts[i]` of them have `weights[i]`.
pub spec fn one_by_one(weights: [Int], counts: [Int]) -> [Int] {
  opaque
  if weights.size == 0 or counts.size != weights.size { return [] }
  last = weights.size - 1
  one_by_one(weights[..last], counts[..last]) + repeated(weights[last], counts[last])
}

// The candidates in the first `end` runs.
pub spec fn up_to(end: Int, weights: [Int], counts: [Int]) -> [Int] {
  if not 0 <= end <= min(weights.size, counts.size) { return [] }
  one_by_one(weights[..end], counts[..end])
}

pub spec fn repeated(weight: Int, count: Int) -> [Int] {
  opaque

  decreases count
  claim result.size == max(count, 0)
  claim every item in result { item == weight }

  if count <= 0 { [] } else { repeated(weight, count - 1) + [weight] }
}

pub spec fn add_to_first(weights: [Int], units: Int) -> [Int] {
  if weights.size == 0 { [] } else { [weights[0] + units] + weights[1..] }
}

pub spec fn are_counts(counts: [Int]) -> Bool {
  every count in counts { count >= 0 }
}

pub spec fn are_weights(candidates: [Int]) -> Bool {
  candidates.size <= max_candidates
    and candidates.sum() <= total_weight
    and every weight in candidates { weight >= 1 }
}

// Each candidate leaves at least a unit for each of the others.
pub proof fn weights_fit(candidates: [Int]) {
  require every weight in candidates { weight >= 1 }
  claim candidates.size <= candidates.sum()
  claim every weight in candidates { weight + candidates.size - 1 <= candidates.sum() }

  if candidates.size > 0 { weights_fit(candidates[..candidates.size - 1]) }
}

pub proof fn parts_are_weights(first: [Int], second: [Int]) {
  require are_weights(first + second)
  claim are_weights(first) and are_weights(second) and first.sum() >= 0 and second.sum() >= 0
}

pub proof fn repeated_sum(weight: Int, count: Int) {
  require count >= 0
  claim repeated(weight, count).sum() == count * weight
  decreases count

  if count > 0 { repeated_sum(weight, count - 1) }
}

// One more run.
pub proof fn next_run(weights: [Int], counts: [Int], from: Int, at: Int) {
  require 0 <= from <= at < weights.size, at < counts.size, counts[at] >= 0

  spec before = one_by_one(weights[from..at], counts[from..at])
  spec after = one_by_one(weights[from..at + 1], counts[from..at + 1])
  claim after == before + repeated(weights[at], counts[at])
  claim after.size == before.size + counts[at]
  claim after.sum() == before.sum() + counts[at] * weights[at]
}

pub proof fn split_runs(weights: [Int], counts: [Int], from: Int, at: Int, to: Int) {
  require 0 <= from <= at <= to <= weights.size, to <= counts.size
  claim one_by_one(weights[from..to], counts[from..to])
    == one_by_one(weights[from..at], counts[from..at]) + one_by_one(weights[at..to], counts[at..to])
  decreases to - at

  if to > at { split_runs(weights, counts, from, at, to - 1) }
}

// There are as many candidates as the counts say, and each has the weight of a run that isn't
// empty.
pub proof fn runs_are_candidates(weights: [Int], counts: [Int]) {
  require weights.size == counts.size, are_counts(counts)

  spec candidates = one_by_one(weights, counts)
  claim candidates.size == counts.sum()
  claim every i in 0..counts.size { counts[i] <= candidates.size }
  claim every i in 0..counts.size { counts[i] == 0 or candidates.has(weights[i]) }

  if weights.size > 0 {
    last = weights.size - 1
    runs_are_candidates(weights[..last], counts[..last])
  }
}

// Scaling each run's weight scales each candidate's.
pub proof fn scaling_runs(weights: [Int], counts: [Int], factor: Int) {
  require weights.size == counts.size
  claim one_by_one(scaled(weights, factor), counts) == scaled(one_by_one(weights, counts), factor)

  if counts.size > 0 {
    last = counts.size - 1
    scaling_runs(weights[..last], counts[..last], factor)
    prove scaled(weights, factor)[..last] == scaled(weights[..last], factor)
  }
}

pub proof fn join_runs(weights: [Int], counts: [Int], more_weights: [Int], more_counts: [Int]) {
  require weights.size == counts.size, more_weights.size == more_counts.size
  claim one_by_one(weights + more_weights, counts + more_counts)
    == one_by_one(weights, counts) + one_by_one(more_weights, more_counts)
}

pub proof fn adding_a_run(weights: [Int], counts: [Int], weight: Int, count: Int) {
  require weights.size == counts.size
  claim one_by_one(weights + [weight], counts + [count])
    == one_by_one(weights, counts) + repeated(weight, count)
}

pub proof fn first_runs_fit(weights: [Int], counts: [Int], end: Int) {
  require 0 <= end <= weights.size == counts.size, are_weights(one_by_one(weights, counts))

  spec first = one_by_one(weights[..end], counts[..end])
  claim are_weights(first) and first.sum() >= 0
}

// The runs of a valid side are small enough to add up, as far as any one of them.
pub proof fn next_run_fits(weights: [Int], counts: [Int], from: Int, at: Int) {
  require 0 <= from <= at < weights.size, weights.size == counts.size, counts[at] >= 0
  require are_weights(one_by_one(weights[from..], counts[from..]))

  spec before = one_by_one(weights[from..at], counts[from..at])
  spec after = one_by_one(weights[from..at + 1], counts[from..at + 1])
  claim after == before + repeated(weights[at], counts[at])
  claim after.size == before.size + counts[at] and after.size <= max_candidates
  claim after.sum() == before.sum() + counts[at] * weights[at]
  claim 0 <= before.sum() <= after.sum() <= one_by_one(weights[from..], counts[from..]).sum()
  claim counts[at] == 0 or 1 <= weights[at] <= after.sum()

  split_runs(weights, counts, from, at + 1, weights.size)
}

// Whether these are a side's weights, both before they're scaled and after.
pub spec fn can_scale_all(candidates: [Int], factor: Int) -> Bool {
  factor >= 0 and are_weights(candidates) and scaled(candidates, factor).sum() <= total_weight
}

// Each weight comes within a unit of its exact product.
pub proof fn scaling_is_close(weights: [Int], factor: Int) {
  require factor >= 0, every weight in weights { weight >= 1 }

  spec total = scaled(weights, factor).sum()
  claim weights.sum() * factor
    <= total * factor_one
    <= weights.sum() * factor + weights.size * factor_one
  claim every weight in scaled(weights, factor) { weight >= 1 }
  claim if factor < factor_one { total <= weights.sum() }

  if weights.size > 0 {
    (earlier, last) = (weights[..weights.size - 1], weights[weights.size - 1])
    scaling_is_close(earlier, factor)
    prove scaled(weights, factor) == scaled(earlier, factor) + [scaled_weight(last, factor)]
  }
}

pub proof fn scaling_fits(candidates: [Int], factor: Int) {
  require can_scale_all(candidates, factor)

  spec total = scaled(candidates, factor).sum()
  claim are_weights(scaled(candidates, factor)) and can_scale(candidates.sum(), factor)
  claim every weight in candidates { can_scale(weight, factor) }
  claim -1 <= total - scaled_weight(candidates.sum(), factor) <= max_candidates

  scaling_is_close(candidates, factor)
}

pub proof fn parts_can_scale(first: [Int], second: [Int], factor: Int) {
  require can_scale_all(first + second, factor)
  claim can_scale_all(first, factor) and can_scale_all(second, factor)
  claim scaled(first + second, factor) == scaled(first, factor) + scaled(second, factor)

  parts_are_weights(first, second)
}

pub proof fn runs_can_scale(weights: [Int], counts: [Int], factor: Int) {
  require weights.size == counts.size, every count in counts { count >= 1 }
  require every weight in one_by_one(weights, counts) { can_scale(weight, factor) }
  claim every weight in weights { can_scale(weight, factor) }
}
