// What runs of equal weight stand for. Claims speak of each candidate's own weight, so that they
// don't depend on how the runs are split, joined, padded or pooled. None of this is compiled.
import ./side { max_candidates, total_weight }

// Each candidate's weight, in order, where `counts[i]` of them have `weights[i]`.
pub spec fn one_by_one(weights: [Int], counts: [Int]) -> [Int] {
  opaque
  if weights.size == 0 or counts.size != weights.size { return [] }
  last = weights.size - 1
  one_by_one(weights[..last], counts[..last]) + repeated(weights[last], counts[last])
}

pub spec fn repeated(weight: Int, count: Int) -> [Int] {
  opaque

  decreases count
  claim result.size == max(count, 0)
  claim every item in result { item == weight }

  if count <= 0 { [] } else { repeated(weight, count - 1) + [weight] }
}

pub spec fn are_counts(counts: [Int]) -> Bool {
  every count in counts { count >= 0 }
}

pub spec fn are_weights(candidates: [Int]) -> Bool {
  candidates.size <= max_candidates
    and candidates.sum() <= total_weight
    and every weight in candidates { weight >= 1 }
}

// Each candidate leaves at least a unit for each of the others.
pub proof fn weights_fit(candidates: [Int]) {
  require every weight in candidates { weight >= 1 }
  claim candidates.size <= candidates.sum()
  claim every weight in candidates { weight + candidates.size - 1 <= candidates.sum() }

  if candidates.size > 0 { weights_fit(candidates[..candidates.size - 1]) }
}

pub proof fn parts_are_weights(first: [Int], second: [Int]) {
  require are_weights(first + second)
  claim are_weights(first) and are_weights(second) and first.sum() >= 0 and second.sum() >= 0
}

pub proof fn repeated_sum(weight: Int, count: Int) {
  require count >= 0
  claim repeated(weight, count).sum() == count * weight
  decreases count

  if count > 0 { repeated_sum(weight, count - 1) }
}

// One more run.
pub proof fn next_run(weights: [Int], counts: [Int], from: Int, at: Int) {
  require 0 <= from <= at < weights.size, at < counts.size, counts[at] >= 0

  spec before = one_by_one(weights[from..at], counts[from..at])
  spec after = one_by_one(weights[from..at + 1], counts[from..at + 1])
  claim after == before + repeated(weights[at], counts[at])
  claim after.size == before.size + counts[at]
  claim after.sum() == before.sum() + counts[at] * weights[at]
}

pub proof fn split_runs(weights: [Int], counts: [Int], from: Int, at: Int, to: Int) {
  require 0 <= from <= at <= to <= weights.size, to <= counts.size
  claim one_by_one(weights[from..to], counts[from..to])
    == one_by_one(weights[from..at], counts[from..at]) + one_by_one(weights[at..to], counts[at..to])
  decreases to - at

  if to > at { split_runs(weights, counts, from, at, to - 1) }
}

pub proof fn padding_is_empty(weights: [Int], counts: [Int]) {
  require every count in counts { count == 0 }
  claim one_by_one(weights, counts) == []

  if 0 < weights.size == counts.size {
    padding_is_empty(weights[..weights.size - 1], counts[..weights.size - 1])
  }
}

// There are as many candidates as the counts say, and each has the weight of a run that isn't
// empty.
pub proof fn runs_are_candidates(weights: [Int], counts: [Int]) {
  require weights.size == counts.size, are_counts(counts)

  spec candidates = one_by_one(weights, counts)
  claim candidates.size == counts.sum()
  claim every i in 0..counts.size { counts[i] <= candidates.size }
  claim every i in 0..counts.size { counts[i] == 0 or candidates.has(weights[i]) }

  if weights.size > 0 {
    last = weights.size - 1
    runs_are_candidates(weights[..last], counts[..last])
  }
}

// Changing each run's weight changes each candidate's.
pub proof fn change_runs(before: [Int], after: [Int], counts: [Int], change: fn(Int) -> Int) {
  require before.size == after.size == counts.size
  require every i in 0..counts.size { counts[i] <= 0 or after[i] == change(before[i]) }
  claim one_by_one(after, counts) == one_by_one(before, counts).map(change)

  if counts.size > 0 {
    last = counts.size - 1
    change_runs(before[..last], after[..last], counts[..last], change)
  }
}

pub proof fn join_runs(weights: [Int], counts: [Int], more_weights: [Int], more_counts: [Int]) {
  require weights.size == counts.size, more_weights.size == more_counts.size
  claim one_by_one(weights + more_weights, counts + more_counts)
    == one_by_one(weights, counts) + one_by_one(more_weights, more_counts)
}

pub proof fn single_run(weight: Int, count: Int) {
  claim one_by_one([weight], [count]) == repeated(weight, count)
}

pub proof fn padding_is_ignored(
  weights: [Int],
  counts: [Int],
  first: Int,
  start: Int,
  end: Int,
  last: Int,
) {
  require 0 <= first <= start <= end <= last <= weights.size, last <= counts.size
  require every at in first..last { start <= at < end or counts[at] == 0 }
  claim one_by_one(weights[first..last], counts[first..last])
    == one_by_one(weights[start..end], counts[start..end])

  split_runs(weights, counts, first, start, last)
  split_runs(weights, counts, start, end, last)
  padding_is_empty(weights[first..start], counts[first..start])
}

// The runs of a valid side are small enough to add up.
pub proof fn runs_fit(weights: [Int], counts: [Int]) {
  require weights.size == counts.size, are_counts(counts), are_weights(one_by_one(weights, counts))

  spec candidates = one_by_one(weights, counts)
  claim counts.sum() == candidates.size and candidates.size <= candidates.sum()
  claim every i in 0..counts.size { counts[i] <= candidates.size }
  claim every i in 0..counts.size { counts[i] == 0 or 1 <= weights[i] <= candidates.sum() }

  runs_are_candidates(weights, counts)
}

// So are the runs up to any one of them.
pub proof fn next_run_fits(weights: [Int], counts: [Int], from: Int, at: Int) {
  require 0 <= from <= at < weights.size, weights.size == counts.size, counts[at] >= 0
  require are_weights(one_by_one(weights[from..], counts[from..]))

  spec before = one_by_one(weights[from..at], counts[from..at])
  spec after = one_by_one(weights[from..at + 1], counts[from..at + 1])
  claim after == before + repeated(weights[at], counts[at])
  claim after.size == before.size + counts[at] and after.size <= max_candidates
  claim after.sum() == before.sum() + counts[at] * weights[at]
  claim 0 <= before.sum() <= after.sum() <= one_by_one(weights[from..], counts[from..]).sum()
  claim counts[at] == 0 or 1 <= weights[at] <= after.sum()

  split_runs(weights, counts, from, at + 1, weights.size)
}
