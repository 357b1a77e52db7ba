// The candidates on one side of the median, kept as runs of equal weight.
//
// A side is a stack. Its first run is the furthest from the median and its last run touches it, so
// both sides share this code, and moving the median only visits the runs that it passes.
import ./run_stack { RunStack }
import ./scaling { Factor, one }

// Weights are fixed-point probabilities, in which this stands for 1.
pub const total_weight = 1 << 62

// This leaves 22 bits between a candidate's first weight and the least that it can have.
pub const max_candidates = 1 << 40

// `count` neighboring candidates, each of which has this weight.
pub data Run { count: Int where 1 <= it <= max_candidates, weight: Weight }
type Weight = Int where 1 <= it <= total_weight

pub type Side { pub readonly stack: RunStack, pub readonly count: Int, pub readonly weight: Int }
  tested claim @count == count_in(@runs()) and @weight == weight_in(@runs())
  tested claim 0 <= @count <= max_candidates and @count <= @weight <= total_weight

pub spec fn count_in(runs: [Run]) -> Int { runs.sum(run => run.count) }
pub spec fn weight_in(runs: [Run]) -> Int { runs.sum(run => run.count * run.weight) }

pub fn Side.empty() -> Side { Side { stack: RunStack(), count: 0, weight: 0 } }

// Shares the total weight among `count` candidates, as evenly as whole units allow.
pub fn Side.even(count: Int) -> Side {
  require 1 <= count <= max_candidates
  claim result.count == count and result.weight == total_weight

  var side = Side.empty()
  (part, odd) = (total_weight / count, total_weight % count)
  side.push(count - odd, part)
  if odd > 0 { side.push(odd, part + 1) }
  side
}

// The runs from the furthest to the nearest, with equal neighbors joined.
pub fn Side.runs(self) -> List<Run> {
  var runs = List<Run>()
  for at in 0..@stack.size() {
    (count, weight) = @stack.get(at)
    if runs.last() is some(last) and last.weight == weight {
      runs[runs.size - 1].count += count
    } else {
      runs.push(Run { count, weight })
    }
  }

  runs
}

// The weight of the candidate that's next to the median.
pub fn Side.nearest_weight(self) -> Int {
  require @count >= 1
  tested claim 1 <= result <= @weight - (@count - 1)
  tested claim every run in @runs() { run.weight == result or run.weight + result <= @weight }

  @stack.last().1
}

// Multiplies each weight by a factor below 1, and rounds it down, but never to 0.
pub inline fn Side.shrink(edit self, factor: Factor) {
  require factor < one
  claim @count == old @count
  tested claim @weight <= old @weight
  tested claim if old @weight > @count { @weight < old @weight }

  @weight = @stack.shrink(factor)
}

// Adds exactly `amount` to the side, in proportion to the weights that it has.
//
// What rounding leaves over is dealt out in equal parts, and the odd units go one each to those
// nearest the median. That's nearly every run, since the few outer ones have most of the
// candidates. So each candidate gets a unit as its weight is scaled, and the outer ones give theirs
// back.
pub inline fn Side.grow(edit self, amount: Int) {
  require @count >= 1, 0 <= amount <= total_weight - @weight
  claim @count == old @count and @weight == old @weight + amount

  goal = @weight + amount
  var reached = match scaling.ratio(goal, @weight) {
    some(factor) => @stack.grow(factor)
    none => @stack.grow_greatly(goal, @weight)
  }

  if reached <= goal {
    part = (goal - reached) / @count + 1
    reached = @stack.add_to_each(part)
  }

  @stack.take_back(reached - goal)
  @weight = goal
}

// Hands candidates across the median for as long as each one brings the sides' weights closer.
// With `on_tie`, it also hands over one that leaves them just as far apart.
pub inline fn Side.give_excess(edit self, edit other: Side, on_tie: Bool) {
  require @weight >= other.weight, @count >= 1
  claim @count + other.count == old @count + old other.count
  claim @weight + other.weight == old @weight + old other.weight
  tested claim not @has_excess(other.weight, on_tie) and not other.has_excess(@weight, not on_tie)

  loop {
    (count, weight) = @stack.last()
    gap = @weight - other.weight - Int(not on_tie)
    if weight > gap { return }

    // Each candidate that crosses narrows the gap by twice its weight.
    is_last = count * weight > gap >> 1
    crossing = if is_last { Int(u64(gap) / u64(weight) + 1) >> 1 } else { count }

    @stack.remove_last(crossing)
    @count -= crossing
    @weight -= crossing * weight
    other.push(crossing, weight)
    if is_last { return }
  }
}

// Whether the candidate next to the median belongs on the other side.
pub spec fn Side.has_excess(self, other_weight: Int, on_tie: Bool) -> Bool {
  gap = @weight - other_weight
  @count >= 1 and (@nearest_weight() < gap or (on_tie and @nearest_weight() == gap))
}

inline fn Side.push(edit self, count: Int, weight: Int) {
  @stack.push(count, weight)
  @count += count
  @weight += count * weight
}
