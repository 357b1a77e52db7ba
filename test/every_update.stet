// Checks every single update against the slow and plain versions, in sittings that are too large
// for a test. `stet test` builds a script without vector instructions. To check those too, build
// this file with `stet build`, and run it.
import random
import /src/beliefs { Beliefs }
import /src/channel { Noise }
import /src/plain/agreement { runs_agree }
import /src/plain/beliefs as plain
import /src/plain/slow { Slow }
import /src/weights { Run }

data Failure { problem: Text, count: Int, noise: Noise, knock: Int }

Failure is Shown {
  fn text(self) -> Text {
    "knock {@knock} at {@noise}%, among {@count} candidates, {@problem}"
  }
}

fn main() {
  // The default word, at the default noise, at a higher one and with a liar.
  _ = check_against_slow(1 << 20, noise: 10, most_knocks: 1000)
  _ = check_against_slow(1 << 20, noise: 25, most_knocks: 1000)
  _ = check_against_slow(1 << 20, noise: 90, most_knocks: 1000)

  expect_pools(check_against_slow(1 << 15, noise: 49, most_knocks: 8000))
  expect_pools(check_against_plain(1 << 20, noise: 49))
  expect_pools(check_against_plain(1 << 40, noise: 47))
}

fn expect_pools(pooled_knocks: Int) {
  if pooled_knocks < 1000 { panic("too few knocks met a pool") }
}

// Returns how many of the knocks left a side pooled.
fn check_against_slow(count: Size, noise: Noise, most_knocks: Int) -> Int {
  var sitters = Beliefs(count), model = Slow(count), rng = random.new(noise), pooled_knocks = 0
  truth = rng.below(count)
  for knock in 1..=most_knocks {
    heard = channel.hear(sitters.side_of(truth), noise, edit rng)
    sitters.update(heard, noise)
    model.update(heard == :low, noise)

    runs = sitters.runs()
    pooled_knocks += Int(sitters.has_pool())
    accepted = model.convincing(1000)
    if not has_weights(runs, model.weights)
        or sitters.median() != model.median()
        or sitters.convincing(1000) != accepted {
      fail Failure { problem: "differs from the slow version", count, noise, knock }
    }

    if accepted is not none { break }
  }

  pooled_knocks
}

fn has_weights(runs: [Run], weights: [i128]) -> Bool {
  var at = 0
  for run in runs {
    if weights[at..at + run.count].any(weight => weight != run.weight) { return false }
    at += run.count
  }

  at == weights.size
}

// Runs a whole sitting, and returns how many of the knocks left a side pooled.
fn check_against_plain(count: Size, noise: Noise) -> Int {
  var sitters = Beliefs(count), model = plain.Beliefs(count), rng = random.new(noise)
  var knock = 0, pooled_knocks = 0
  truth = rng.below(count)
  while model.convincing(1000) is none {
    knock += 1
    heard = channel.hear(model.side_of(truth), noise, edit rng)
    sitters.update(heard, noise)
    model.update(heard, noise)

    runs = sitters.runs()
    pooled_knocks += Int(sitters.has_pool())
    median = sitters.median()
    if not runs_agree(runs, model.runs())
        or (model.side_of(median - 1), model.side_of(median)) != (:low, :high)
        or sitters.convincing(1000) != model.convincing(1000) {
      fail Failure { problem: "differs from the plain version", count, noise, knock }
    }
  }

  pooled_knocks
}
