// The candidates on one side of the median, kept as runs of equal weight.
//
// A side is a stack. Its first run is the furthest from the median and its last run touches it, so
// both sides share this code, and moving the median only visits the runs that it passes.

// Weights are fixed-point probabilities, in which this stands for 1.
pub const total_weight = 1 << 62

// This leaves 22 bits between a candidate's first weight and the least that it can have.
pub const max_candidates = 1 << 40

// A factor is a fixed-point multiplier, with this many bits after the point.
pub const factor_bits = 56
pub type Factor = Int where 0 <= it < 1 << factor_bits

// `count` neighboring candidates, each of which has this weight.
pub data Run { count: Int where 1 <= it <= max_candidates, weight: Weight }
type Weight = Int where 1 <= it <= total_weight

pub type Side { pub readonly runs: List<Run>, pub readonly count: Int, pub readonly weight: Int }

pub fn Side.empty() -> Side { Side { runs: [], count: 0, weight: 0 } }

// Shares the total weight among `count` candidates, as evenly as whole units allow.
pub fn Side.even(count: Int) -> Side {
  require 1 <= count <= max_candidates

  var side = Side { runs: [Run { count, weight: 1 }], count, weight: count }
  side.spread(total_weight - count)
  side
}

// The weight of the candidate that's next to the median.
pub fn Side.nearest_weight(self) -> Int {
  require @count >= 1

  @runs[@runs.size - 1].weight
}

// Multiplies each weight by a factor below 1, and rounds it down, but never to 0. Neighbors that
// come out equal are joined, which is what keeps the runs few.
pub fn Side.shrink(edit self, factor: Factor) {
  var kept = 0, sum = 0
  for at in 0..@runs.size {
    count = @runs[at].count
    weight = max(scale(@runs[at].weight, factor), 1)
    sum += count * weight
    if kept > 0 and @runs[kept - 1].weight == weight {
      @runs[kept - 1].count += count
    } else {
      @runs[kept] = Run { count, weight }
      kept += 1
    }
  }

  @runs.truncate(kept)
  @weight = sum
}

// Adds exactly `amount` to the side, in proportion to the weights that it has.
pub fn Side.grow(edit self, amount: Int) {
  require @count >= 1, 0 <= amount <= total_weight - @weight

  times = amount / @weight
  fraction: Factor = Int((i128(amount % @weight) << factor_bits) / @weight)
  var given = 0
  for edit run in @runs {
    gain = run.weight * times + scale(run.weight, fraction)
    run.weight += gain
    given += run.count * gain
  }

  @weight += given
  @spread(amount - given)
}

// Adds exactly `amount` in equal parts. The odd units go one each to those nearest the median.
fn Side.spread(edit self, amount: Int) {
  require @count >= 1, 0 <= amount <= total_weight - @weight

  part = amount / @count
  if part > 0 {
    for edit run in @runs { run.weight += part }
  }

  var odd = amount % @count, at = @runs.size - 1
  while odd >= @runs[at].count {
    odd -= @runs[at].count
    @runs[at].weight += 1
    at -= 1
  }

  if odd > 0 {
    @runs[at].count -= odd
    @runs.insert(at + 1, Run { count: odd, weight: @runs[at].weight + 1 })
  }

  @weight += amount
}

// Hands candidates across the median for as long as each one brings the sides' weights closer.
// With `on_tie`, it also hands over one that leaves them just as far apart.
pub fn Side.give_excess(edit self, edit other: Side, on_tie: Bool) {
  while @weight > other.weight {
    last = @runs.size - 1
    run = @runs[last]
    gap = @weight - other.weight - Int(not on_tie)
    if run.weight > gap { break }

    // Each candidate that crosses narrows the gap by twice its weight.
    count = if run.count * run.weight <= gap / 2 { run.count } else { (gap / run.weight + 1) / 2 }

    if count == run.count { @runs.truncate(last) } else { @runs[last].count -= count }
    @count -= count
    @weight -= count * run.weight
    other.push(Run { count, weight: run.weight })
  }
}

fn Side.push(edit self, run: Run) {
  if @count > 0 and @nearest_weight() == run.weight {
    @runs[@runs.size - 1].count += run.count
  } else {
    @runs.push(run)
  }

  @count += run.count
  @weight += run.count * run.weight
}

// Multiplies and rounds down, in one machine multiplication.
fn scale(weight: Weight, factor: Factor) -> Int {
  Int(u64(weight).mul_high(u64(factor) << (64 - factor_bits)))
}
