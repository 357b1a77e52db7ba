// Compares the program's runs with the plain version's, for the tests and the scripts alike.
import /src/weights { Run }
import ./side as plain

// Whether each candidate has the same weight in both. The two versions needn't join equal neighbors
// at the same time.
pub fn runs_agree(runs: [Run], model: [plain.Run]) -> Bool {
  var next = 0, left = 0, weight: i128 = 0
  for expected in model {
    if left > 0 and weight != expected.weight { return false }
    while left < expected.count {
      run = runs.get(next) else return false
      if run.weight != expected.weight { return false }
      (next, left, weight) = (next + 1, left + run.count, run.weight)
    }

    left -= expected.count
  }

  next == runs.size and left == 0
}
