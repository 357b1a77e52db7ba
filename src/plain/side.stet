// The candidates on one side of the median, kept as runs of equal weight.
//
// A side is a stack. Its first run is the furthest from the median and its last run touches it, so
// both sides share this code, and moving the median only visits the runs that it passes.

must not panic

// Weights are fixed-point probabilities, in which this stands for 1.
pub const total_weight = 1 << 62

// This leaves 22 bits between a candidate's first weight and the least that it can have.
pub const max_candidates = 1 << 40

// A factor is a fixed-point multiplier, with this many bits after the point.
pub const factor_bits = 56
pub type Factor = Int where 0 <= it < 1 << factor_bits

// `count` neighboring candidates, each of which has this weight.
pub data Run { count: Int where 1 <= it <= max_candidates, weight: Weight }
type Weight = Int where 1 <= it <= total_weight

pub type Side { pub readonly runs: List<Run>, pub readonly count: Int, pub readonly weight: Int }
  claim @count == count_in(@runs) and @weight == weight_in(@runs)
  claim 0 <= @count <= max_candidates and @count <= @weight <= total_weight

pub spec fn count_in(runs: [Run]) -> Int { runs.sum(run => run.count) }
pub spec fn weight_in(runs: [Run]) -> Int { runs.sum(run => run.count * run.weight) }

// The weight of one candidate, counting from the start of the runs.
pub spec fn weight_at(runs: [Run], index: Int) -> Int {
  last = runs.last() else return 0
  earlier = runs[..runs.size - 1]
  if index >= count_in(earlier) { last.weight } else { weight_at(earlier, index) }
}

pub fn Side.empty() -> Side { Side { runs: [], count: 0, weight: 0 } }

// Shares the total weight among `count` candidates, as evenly as whole units allow.
pub fn Side.even(count: Int) -> Side {
  require 1 <= count <= max_candidates
  claim result.count == count and result.weight == total_weight

  var side = Side { runs: [Run { count, weight: 1 }], count, weight: count }
  side.spread(total_weight - count)
  side
}

// The weight of the candidate that's next to the median.
pub fn Side.nearest_weight(self) -> Int {
  require @count >= 1
  claim 1 <= result <= @weight - (@count - 1)
  claim every run in @runs { run.weight == result or run.weight + result <= @weight }

  @runs[@runs.size - 1].weight
}

// The total weight of the `count` candidates that are furthest from the median.
pub fn Side.outer_weight(self, count: Size) -> Int {
  claim 0 <= result <= @weight

  var sum = 0, left: Size = count
  for at, run in @runs {
    invariant 0 <= sum and sum == weight_in(@runs[..at])

    if left <= run.count { return sum + left * run.weight }
    sum += run.count * run.weight
    left -= run.count
  }

  sum
}

// Multiplies each weight by a factor below 1, and rounds it down, but never to 0. Neighbors that
// come out equal are joined, which is what keeps the runs few.
pub fn Side.shrink(edit self, factor: Factor) {
  claim @count == old @count and @weight <= old @weight
  claim if old @weight > @count { @weight < old @weight }

  var kept = 0, sum = 0
  for at in 0..@runs.size {
    invariant 0 <= kept <= at and @runs.size == (old @runs).size
    invariant @runs[at..] == (old @runs)[at..]
    invariant count_in(@runs[..kept]) == count_in((old @runs)[..at])
    invariant sum == weight_in(@runs[..kept])
    invariant count_in((old @runs)[..at]) <= sum <= weight_in((old @runs)[..at])
    invariant sum < weight_in((old @runs)[..at]) or sum == count_in((old @runs)[..at])

    count = @runs[at].count
    weight = max(scale(@runs[at].weight, factor), 1)
    sum += count * weight
    if kept > 0 and @runs[kept - 1].weight == weight {
      @runs[kept - 1].count += count
    } else {
      @runs[kept] = Run { count, weight }
      kept += 1
    }
  }

  @runs.truncate(kept)
  @weight = sum
}

// Adds exactly `amount` to the side, in proportion to the weights that it has.
pub fn Side.grow(edit self, amount: Int) {
  require @count >= 1, 0 <= amount <= total_weight - @weight
  claim @count == old @count and @weight == old @weight + amount

  times = amount / @weight
  fraction: Factor = Int((i128(amount % @weight) << factor_bits) / @weight)
  var given = 0
  for at, edit run in @runs {
    invariant count_in(@runs) == @count and weight_in(@runs) == @weight + given
    invariant 0 <= given and given * @weight <= weight_in((old @runs)[..at]) * amount

    gain = run.weight * times + scale(run.weight, fraction)
    proof gain_is_within_share(run.weight, old @weight, amount, fraction, gain)
    prove (given + run.count * gain) * old @weight <= weight_in((old @runs)[..at + 1]) * amount
    prove weight_in((old @runs)[..at + 1]) <= old @weight
    prove 0 <= run.count * gain and given + run.count * gain <= amount
    run.weight += gain
    given += run.count * gain
  }

  @weight += given
  @spread(amount - given)
}

// Adds exactly `amount` in equal parts. The odd units go one each to those nearest the median.
fn Side.spread(edit self, amount: Int) {
  require @count >= 1, 0 <= amount <= total_weight - @weight
  claim @count == old @count and @weight == old @weight + amount

  part = amount / @count
  if part > 0 {
    for at, edit run in @runs {
      invariant count_in(@runs) == @count
      invariant weight_in(@runs) == @weight + part * count_in((old @runs)[..at])

      run.weight += part
    }
  }

  var odd = amount % @count, at = @runs.size - 1
  while odd >= @runs[at].count {
    invariant 0 <= at < @runs.size and 0 <= odd < count_in(@runs[..at + 1])
    invariant count_in(@runs) == @count and weight_in(@runs) + odd == @weight + amount

    odd -= @runs[at].count
    @runs[at].weight += 1
    at -= 1
  }

  if odd > 0 {
    @runs[at].count -= odd
    @runs.insert(at + 1, Run { count: odd, weight: @runs[at].weight + 1 })
  }

  @weight += amount
}

// Hands candidates across the median for as long as each one brings the sides' weights closer.
// With `on_tie`, it also hands over one that leaves them just as far apart.
pub fn Side.give_excess(edit self, edit other: Side, on_tie: Bool) {
  require @count + other.count <= max_candidates, @weight + other.weight <= total_weight
  require @weight >= other.weight
  claim @count + other.count == old @count + old other.count
  claim @weight + other.weight == old @weight + old other.weight
  claim not @has_excess(other.weight, on_tie) and not other.has_excess(@weight, not on_tie)

  while @weight > other.weight {
    invariant @count + other.count == old @count + old other.count
    invariant @weight + other.weight == old @weight + old other.weight
    invariant not other.has_excess(@weight, not on_tie)

    last = @runs.size - 1
    run = @runs[last]
    gap = @weight - other.weight - Int(not on_tie)
    if run.weight > gap { break }

    // Each candidate that crosses narrows the gap by twice its weight.
    count = if run.count * run.weight <= gap / 2 { run.count } else { (gap / run.weight + 1) / 2 }

    if count == run.count { @runs.truncate(last) } else { @runs[last].count -= count }
    @count -= count
    @weight -= count * run.weight
    other.push(Run { count, weight: run.weight })
  }
}

// Whether the candidate next to the median belongs on the other side.
pub spec fn Side.has_excess(self, other_weight: Int, on_tie: Bool) -> Bool {
  gap = @weight - other_weight
  @count >= 1 and (@nearest_weight() < gap or (on_tie and @nearest_weight() == gap))
}

fn Side.push(edit self, run: Run) {
  require @count + run.count <= max_candidates, @weight + run.count * run.weight <= total_weight
  claim @count == old @count + run.count and @weight == old @weight + run.count * run.weight
  claim @nearest_weight() == run.weight

  if @count > 0 and @nearest_weight() == run.weight {
    @runs[@runs.size - 1].count += run.count
  } else {
    @runs.push(run)
  }

  @count += run.count
  @weight += run.count * run.weight
}

// Multiplies and rounds down, in one machine multiplication.
fn scale(weight: Weight, factor: Factor) -> Int {
  claim result == weight * factor / (1 << factor_bits)
  claim 0 <= result < weight

  Int(u64(weight).mul_high(u64(factor) << (64 - factor_bits)))
}

// No gain is over its exact share, so `grow` never gives away more than it has.
proof fn gain_is_within_share(weight: Int, whole: Int, amount: Int, fraction: Int, gain: Int) {
  require weight >= 1, whole >= 1, amount >= 0
  require fraction == (amount % whole) * (1 << factor_bits) / whole
  require gain == weight * (amount / whole) + weight * fraction / (1 << factor_bits)
  claim gain * whole <= weight * amount

  // The fraction is rounded down, and then so is its product with the weight.
  prove fraction * whole <= (amount % whole) * (1 << factor_bits)

  scaled = weight * fraction / (1 << factor_bits)
  prove scaled * (1 << factor_bits) * whole <= weight * fraction * whole
}
