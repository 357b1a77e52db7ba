// The plain version of the sitters' beliefs. The program doesn't use it. Tests compare the fast
// version with it, among more candidates than ./slow could weigh.
import /src/channel { ErrorRate, Knock, Noise }
import ./side { Run, Side, max_candidates, total_weight }

must not panic

// How many times a candidate has to outweigh all the others together.
pub type Odds = Int where 1 <= it <= 1_000_000

// The median lies between the two sides.
pub type Beliefs { low: Side, high: Side }
  // The beliefs add up to the same total, and nobody is ruled out.
  claim side.weight_in(@low.runs) + side.weight_in(@high.runs) == total_weight
  claim every run in @low.runs + @high.runs { run.weight >= 1 }

  // Each side has a candidate, and moving the median wouldn't make the split more even.
  claim @low.count >= 1 and @high.count >= 1 and @low.count + @high.count <= max_candidates
  claim is_balanced(@low, @high)

spec fn is_balanced(low: Side, high: Side) -> Bool {
  not low.has_excess(high.weight, on_tie: true) and not high.has_excess(low.weight, on_tie: false)
}

pub spec fn Beliefs.weight_of(self, candidate: Int) -> Int {
  if candidate < @low.count {
    side.weight_at(@low.runs, candidate)
  } else {
    side.weight_at(@high.runs, @count() - 1 - candidate)
  }
}

// It takes about a millionth more than the odds, so that rounding can't turn a tie into a win.
spec fn beats(weight: Int, odds: Int) -> Bool {
  weight * (1 << 20) > (total_weight - weight) * odds * ((1 << 20) + 1)
}

const ample = total_weight >> 21

// Begins with no candidate favored, by more than one unit of rounding.
pub fn Beliefs.new(count: Int) -> Beliefs {
  require 2 <= count <= max_candidates
  claim result.count() == count

  var low = Side.even(count), high = Side.empty()
  balance(edit low, edit high)
  Beliefs { low, high }
}

pub fn Beliefs.count(self) -> Int { @low.count + @high.count }

// All of the runs, in the candidates' order.
pub fn Beliefs.runs(self) -> List<Run> { @low.runs + @high.runs.reversed() }

pub fn Beliefs.side_of(self, candidate: Int) -> Knock {
  if candidate < @low.count { :low } else { :high }
}

// Reweights the two sides by Bayes' rule, and finds the new median.
pub fn Beliefs.update(edit self, heard: Knock, noise: Noise) {
  claim @count() == old @count()

  @low.repay()
  @high.repay()

  // Above 50, a knock counts as the opposite one would at 100 minus the noise.
  match (heard, noise < 50) {
    (:low, true) => reweight(edit @low, edit @high, noise)
    (:high, true) => reweight(edit @high, edit @low, noise)
    (:low, false) => reweight(edit @high, edit @low, 100 - noise)
    (:high, false) => reweight(edit @low, edit @high, 100 - noise)
  }

  balance(edit @low, edit @high)
}

// Returns the candidate that outweighs all the others by clearly more than `odds`, if one does.
pub fn Beliefs.convincing(self, odds: Odds) -> Int? {
  claim if result is some(word) { 0 <= word < @count() and beats(@weight_of(word), odds) }
  claim if result is none {
    every run in @low.runs + @high.runs { not beats(run.weight, odds) }
  }

  // Until the sitters are convinced, each side has far more than rounding can give or take.
  claim if result is none { @low.weight >= ample and @high.weight >= ample }

  // It would have over half of the weight, so it can only be on the heavier side, by the median.
  (candidate, weight) = if @low.weight > @high.weight {
    (@low.count - 1, @low.nearest_weight())
  } else {
    (@low.count, @high.nearest_weight())
  }

  tie = (total_weight - weight) * odds
  if weight > tie + (tie >> 20) { candidate } else { none }
}

// The total weight of the candidates in `start..end`.
pub fn Beliefs.weight_between(self, start: Int, end: Int) -> i128 {
  require 0 <= start <= end <= @count()

  @weight_below(end) - @weight_below(start)
}

fn Beliefs.weight_below(self, end: Int) -> i128 {
  require 0 <= end <= @count()
  claim 0 <= result <= total_weight

  if end <= @low.count { return @low.outer_weight(end) }
  total_weight - @high.outer_weight(@count() - end)
}

// How many bits the sitters have still to learn.
pub fn Beliefs.entropy(self) -> F64 { entropy_in(@low.runs) + entropy_in(@high.runs) }

fn entropy_in(runs: [Run]) -> F64 {
  var bits = 0.0
  for run in runs {
    chance = F64(run.weight) / F64(total_weight)
    bits -= F64(run.count) * chance * chance.log2()
  }

  bits
}

// Whatever the other side loses goes to the favored one, so rounding can't change the total.
fn reweight(edit favored: Side, edit other: Side, errors: ErrorRate) {
  require favored.count >= 1, favored.weight + other.weight <= total_weight
  require favored.loan == 0, other.loan == 0
  claim favored.count == old favored.count and other.count == old other.count
  claim favored.weight + other.weight == total_weight and other.weight <= old other.weight
  claim if old favored.weight >= ample and old other.weight >= ample {
    other.weight < old other.weight
  }

  doubt = doubt_factor(favored.weight, other.weight, errors)
  prove if favored.weight >= ample { other.weight * doubt <= other.weight * nearly_one }
  other.shrink(doubt)
  favored.grow(total_weight - favored.weight - other.weight)
}

// Bayes' multiplier for the side that isn't favored: the chance of being misled, divided by the
// chance of hearing this knock at all. It's rounded down.
fn doubt_factor(favored: i128, other: i128, errors: ErrorRate) -> u64 {
  proved require favored >= 1, other >= 0, favored + other <= total_weight
  claim if favored >= ample { result <= nearly_one }

  evidence = favored * (100 - errors) + other * errors
  prove (favored + other) * errors + 2 * favored <= evidence <= 100 * total_weight
  side.fraction_of((favored + other) * errors, evidence)
}

const nearly_one: u64 = 0xffff_ffe0_0000_0000

// The exact median usually falls inside a candidate. That candidate goes whole to the side that
// makes the split more even, or to the high side if it makes no difference.
fn balance(edit low: Side, edit high: Side) {
  require 2 <= low.count + high.count <= max_candidates, low.weight + high.weight == total_weight
  require (low.count >= 1 and high.count >= 1) or (low.loan == 0 and high.loan == 0)
  claim low.count + high.count == old low.count + old high.count
  claim low.weight + high.weight == total_weight
  claim low.count >= 1 and high.count >= 1 and is_balanced(low, high)

  if low.weight > high.weight {
    low.give_excess(edit high, on_tie: true)
  } else {
    high.give_excess(edit low, on_tie: false)
  }
}
