// Helpers for the tests of the storage and the beliefs.

// A short way to write runs out, each as its count and then its weight.
pub fn runs_of(written: [(Int, i128)]) -> List<Run> {
  written.map(((count, weight)) => Run { count, weight })
}

// The weight of each candidate in turn.
pub fn each_weight_in(runs: [Run]) -> List<i128> {
  runs.flat_map(run => List.filled(run.count, run.weight))
}
