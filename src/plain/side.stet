// The candidates on one side of the median, kept as runs of equal weight.
//
// A side is a stack. Its first run is the furthest from the median and its last run touches it, so
// both sides share this code, and moving the median only visits the runs that it passes.

must not panic

// Weights are fixed-point probabilities, in which this stands for 1.
pub const total_weight: i128 = 1 << 104

// This leaves 64 bits between a candidate's first weight and the least that it can have.
pub const max_candidates = 1 << 40

// A fraction is a fixed-point multiplier below 1, in which this would stand for 1.
const one: i128 = 1 << 64

// `count` neighboring candidates, each of which has this weight.
pub data Run { count: Int where 1 <= it <= max_candidates, weight: Weight }
type Weight = i128 where 1 <= it <= total_weight
type Total = i128 where 0 <= it <= total_weight

pub type Side {
  pub readonly runs: List<Run>,
  pub readonly count: Int,
  pub readonly weight: Total,
  pub readonly loan: Total = 0,  // How much of the furthest candidate's weight is a loan.
}
  claim @loan == 0 or (@runs.size >= 1 and @loan < @runs[0].weight)
  claim @count == count_in(@runs) and @weight == weight_in(@runs)
  claim 0 <= @count <= max_candidates and @count <= @weight <= total_weight

pub spec fn count_in(runs: [Run]) -> Int { runs.sum(run => run.count) }
pub spec fn weight_in(runs: [Run]) -> Int { runs.sum(run => run.count * run.weight) }

// The weight of one candidate, counting from the start of the runs.
pub spec fn weight_at(runs: [Run], index: Int) -> Int {
  last = runs.last() else return 0
  earlier = runs[..runs.size - 1]
  if index >= count_in(earlier) { last.weight } else { weight_at(earlier, index) }
}

pub fn Side.empty() -> Side { Side { runs: [], count: 0, weight: 0 } }

// Shares the total weight among `count` candidates, as evenly as whole units allow.
pub fn Side.even(count: Int) -> Side {
  require 1 <= count <= max_candidates
  claim result.count == count and result.weight == total_weight and result.loan == 0

  (part, odd) = (total_weight / count, Int(total_weight % count))
  var side = Side.empty()
  side.push(Run { count: count - odd, weight: part })
  if odd > 0 { side.push(Run { count: odd, weight: part + 1 }) }
  side
}

// The weight of the candidate that's next to the median.
pub fn Side.nearest_weight(self) -> i128 {
  require @count >= 1
  claim 1 <= result <= @weight - (@count - 1)
  claim every run in @runs { run.weight == result or run.weight + result <= @weight }

  @runs[@runs.size - 1].weight
}

// The total weight of the `count` candidates that are furthest from the median.
pub fn Side.outer_weight(self, count: Size) -> i128 {
  claim 0 <= result <= @weight

  var sum: i128 = 0, left: Size = count
  for at, run in @runs {
    invariant 0 <= sum and sum == weight_in(@runs[..at])

    if left <= run.count { return sum + left * run.weight }
    sum += run.count * run.weight
    left -= run.count
  }

  sum
}

// Multiplies each weight by a fraction, and takes the next whole unit above that. Neighbors that
// come out equal are joined.
pub fn Side.shrink(edit self, fraction: u64) {
  require @loan == 0
  claim @count == old @count and @weight <= old @weight
  claim @weight * one <= old @weight * fraction + @count * one

  var kept = 0, sum: i128 = 0
  for at in 0..@runs.size {
    invariant 0 <= kept <= at and @runs.size == (old @runs).size
    invariant @runs[at..] == (old @runs)[at..]
    invariant count_in(@runs[..kept]) == count_in((old @runs)[..at])
    invariant sum == weight_in(@runs[..kept])
    invariant count_in((old @runs)[..at]) <= sum <= weight_in((old @runs)[..at])
    invariant sum * one
      <= weight_in((old @runs)[..at]) * fraction + count_in((old @runs)[..at]) * one

    count = @runs[at].count
    weight = scale(@runs[at].weight, fraction) + 1
    prove count * weight * one <= count * @runs[at].weight * fraction + count * one
    prove weight_in((old @runs)[..at + 1])
      == weight_in((old @runs)[..at]) + count * @runs[at].weight
    prove count_in((old @runs)[..at + 1]) == count_in((old @runs)[..at]) + count
    sum += count * weight
    if kept > 0 and @runs[kept - 1].weight == weight {
      @runs[kept - 1].count += count
    } else {
      @runs[kept] = Run { count, weight }
      kept += 1
    }
  }

  @runs.truncate(kept)
  @weight = sum
}

// Adds exactly `amount` to the side, in proportion to the weights that it has. A unit is held back
// for each candidate, which it gets after rounding down, and the rest is a loan to the furthest.
pub fn Side.grow(edit self, amount: i128) {
  require @count >= 1, @loan == 0, 0 <= amount <= total_weight - @weight
  claim @count == old @count and @weight == old @weight + amount

  goal = @weight + amount
  shared = goal - @count
  (times, fraction) = (shared / @weight, fraction_of(shared % @weight, @weight))
  var given: i128 = 0
  for at, edit run in @runs {
    invariant count_in(@runs) == @count and @runs.size == (old @runs).size
    invariant @runs[at..] == (old @runs)[at..]
    invariant weight_in(@runs[..at]) == given + count_in((old @runs)[..at])
    invariant 0 <= given and given * @weight <= weight_in((old @runs)[..at]) * shared

    share = run.weight * times + scale(run.weight, fraction)
    proof share_is_within_due(run.weight, @weight, shared, fraction, share)
    prove (given + run.count * share) * @weight <= weight_in((old @runs)[..at + 1]) * shared
    prove weight_in((old @runs)[..at + 1]) <= @weight
    prove 0 <= run.count * share and given + run.count * share <= shared
    run.weight = share + 1
    given += run.count * share
  }

  (@weight, @loan) = (goal, shared - given)
  add_to_furthest(edit @runs, @loan)
}

pub fn Side.repay(edit self) {
  claim @count == old @count and @weight == old @weight - old @loan and @loan == 0

  if @loan == 0 { return }
  add_to_furthest(edit @runs, -@loan)
  (@weight, @loan) = (@weight - @loan, 0)
  prove count_in(@runs) <= weight_in(@runs)
}

fn add_to_furthest(edit runs: List<Run>, units: i128) {
  proved require runs.size >= 1, 1 <= runs[0].weight + units <= total_weight
  proved require count_in(runs) <= max_candidates
  claim count_in(runs) == count_in(old runs) and weight_in(runs) == weight_in(old runs) + units
  claim runs.size >= 1 and runs[0].weight == (old runs)[0].weight + units

  if runs[0].count > 1 {
    runs[0].count -= 1
    runs.insert(0, Run { count: 1, weight: runs[0].weight })
  }

  runs[0].weight += units
}

// Hands candidates across the median for as long as each one brings the sides' weights closer.
// With `on_tie`, it also hands over one that leaves them just as far apart.
pub fn Side.give_excess(edit self, edit other: Side, on_tie: Bool) {
  require @count + other.count <= max_candidates, @weight + other.weight <= total_weight
  require @weight >= other.weight, other.count >= 1 or @loan == 0
  claim @count + other.count == old @count + old other.count
  claim @weight + other.weight == old @weight + old other.weight
  claim not @has_excess(other.weight, on_tie) and not other.has_excess(@weight, not on_tie)

  while @weight > other.weight {
    invariant @count + other.count == old @count + old other.count
    invariant @weight + other.weight == old @weight + old other.weight
    invariant not other.has_excess(@weight, not on_tie) and (other.count >= 1 or @loan == 0)

    last = @runs.size - 1
    run = @runs[last]
    prove run.count * run.weight <= @weight
    gap = @weight - other.weight - Int(not on_tie)
    if run.weight > gap { break }

    // Each candidate that crosses narrows the gap by twice its weight.
    count = if run.count * run.weight <= gap / 2 {
      run.count
    } else {
      Int((gap / run.weight + 1) / 2)
    }

    if count == run.count { @runs.truncate(last) } else { @runs[last].count -= count }
    @count -= count
    @weight -= count * run.weight
    other.push(Run { count, weight: run.weight })
  }
}

// Whether the candidate next to the median belongs on the other side.
pub spec fn Side.has_excess(self, other_weight: Int, on_tie: Bool) -> Bool {
  gap = @weight - other_weight
  @count >= 1 and (@nearest_weight() < gap or (on_tie and @nearest_weight() == gap))
}

fn Side.push(edit self, run: Run) {
  require @count + run.count <= max_candidates
  proved require @weight + run.count * run.weight <= total_weight
  claim @count == old @count + run.count and @weight == old @weight + run.count * run.weight
  claim @nearest_weight() == run.weight

  if @count > 0 and @nearest_weight() == run.weight {
    @runs[@runs.size - 1].count += run.count
  } else {
    @runs.push(run)
  }

  @count += run.count
  @weight += run.count * run.weight
}

// Divides by long division, 16 binary places at a time, and rounds down.
pub fn fraction_of(top: i128, bottom: i128) -> u64 {
  require 0 <= top < bottom <= 100 * total_weight
  claim result == top * one / bottom

  var fraction: i128 = 0, rest = top
  for _ in 0..4 {
    fraction = (fraction << 16) + (rest << 16) / bottom
    rest = (rest << 16) % bottom
  }

  u64(fraction)
}

// Multiplies and rounds down.
fn scale(weight: Weight, fraction: u64) -> i128 {
  claim result == weight * fraction / one
  claim 0 <= result < weight

  weight / one * fraction + u64(weight % one).mul_high(fraction)
}

// No share is over its exact due, so `grow` never gives away more than it has.
proof fn share_is_within_due(weight: Int, whole: Int, shared: Int, fraction: Int, share: Int) {
  require weight >= 1, whole >= 1, shared >= 0
  require fraction == (shared % whole) * one / whole
  require share == weight * (shared / whole) + weight * fraction / one
  claim share * whole <= weight * shared

  // The fraction is rounded down, and then so is its product with the weight.
  prove fraction * whole <= (shared % whole) * one

  scaled = weight * fraction / one
  prove scaled * one * whole <= weight * fraction * whole
}
