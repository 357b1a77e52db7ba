// The candidates on one side of the median, kept as runs of equal weight.
//
// A side is a stack. Its first run is the furthest from the median and its last run touches it, so
// both sides share this code, and moving the median only visits the runs that it passes.
import ./factor { Factor, LowBits, factor_one, ratio, scaled }
import ./run_stack { RunStack, runs_hold_candidates }
import ./runs { repeated }
import ./weights { Run, max_candidates, max_loan, total_weight }

must not panic

pub type Side { stack: RunStack, pub readonly count: Int, pub readonly weight: i128 }
  claim @count == @stack.candidates().size and @weight == @stack.candidates().sum()
  claim 1 <= @count <= max_candidates and @count <= @weight <= total_weight

// Each candidate's weight, from the furthest to the nearest.
pub spec fn Side.candidates(self) -> [Int] { @stack.candidates() }

// The same, without the furthest one's loan.
pub spec fn Side.earned(self) -> [Int] { runs.add_to_first(@candidates(), -@loan()) }

// The candidates in the `end` furthest runs.
spec fn Side.outer(self, end: Int) -> [Int] { @stack.outer(end) }

proof fn outer_runs(side: Side) {
  claim side.outer(0) == [] and side.outer(side.stack.size()) == side.candidates()

  runs_hold_candidates(side.stack)
}

pub spec fn count_in(some_runs: [Run]) -> Int { some_runs.sum(run => run.count) }
pub spec fn weight_in(some_runs: [Run]) -> Int { some_runs.sum(run => run.count * run.weight) }

fn Side.single(weight: i128) -> Side {
  proved require 1 <= weight <= total_weight
  claim result.candidates() == [weight] and result.loan() == 0

  Side { stack: RunStack(weight), count: 1, weight }
}

// Shares the total weight among `count` candidates, as evenly as whole units allow.
pub fn Side.even(count: Int) -> Side {
  require 1 <= count <= max_candidates
  claim result.count == count and result.weight == total_weight
  claim every weight in result.candidates() { 0 <= weight - total_weight / count <= 1 }

  (part, odd) = (total_weight / count, Int(total_weight % count))
  var side = Side.single(part)
  if count - odd > 1 { side.push(Run { count: count - odd - 1, weight: part }) }
  if odd > 0 { side.push(Run { count: odd, weight: part + 1 }) }
  side
}

// Moves the nearest candidate to a new side, which faces this one.
pub fn Side.split(edit self) -> Side {
  require @count >= 2
  claim in_order(@candidates(), result.candidates()) == old @candidates()
  claim @count + result.count == old @count and @weight + result.weight == old @weight

  weight = @stack.last().weight
  proof last_run_fits(@candidates(), weight, @stack.last_count())
  @stack.remove_last(1)
  @count -= 1
  @weight -= weight
  Side.single(weight)
}

// How much of the furthest candidate's weight is a loan.
pub inline fn Side.loan(self) -> Size { @stack.loan }

pub fn Side.has_pool(self) -> Bool { @stack.has_pool() }

// Adds up `term` of each run's count and weight, as `RunStack.sum` does.
pub inline fn Side.sum(self, term: fn(F64, F64) -> F64) -> F64 { @stack.sum(term) }

// The runs are counted from the furthest.
inline fn Side.run(self, at: Int) -> Run {
  proved require 0 <= at < @stack.size()
  claim result.count >= 1 and 1 <= result.weight <= total_weight
  claim @outer(at + 1) == @outer(at) + repeated(result.weight, result.count)
    and @outer(at).sum() >= 0
  claim @outer(at + 1).size == @outer(at).size + result.count and @outer(at + 1).size <= @count
  claim @outer(at + 1).sum() == @outer(at).sum() + result.count * result.weight

  proof runs_hold_candidates(@stack)
  proof runs.next_run_fits(@stack.run_weights(), @stack.run_counts(), 0, at)
  proof runs.split_runs(@stack.run_weights(), @stack.run_counts(), 0, at + 1, @stack.size())
  @stack.get(at)
}

// The runs from the furthest to the nearest, with equal neighbors joined.
pub fn Side.runs(self) -> List<Run> {
  claim count_in(result) == @count and weight_in(result) == @weight and result.size <= @count
  claim every run in result {
    1 <= run.count <= max_candidates and 1 <= run.weight <= total_weight
  }

  proof outer_runs(self)
  var joined = List<Run>()
  for at in 0..@stack.size() {
    invariant count_in(joined) == @outer(at).size and weight_in(joined) == @outer(at).sum()

    run = @run(at)
    if joined.last() is some(last) and last.weight == run.weight {
      joined[joined.size - 1].count += run.count
    } else {
      joined.push(run)
    }
  }

  joined
}

// A walk outward from the median, which has this many runs and candidates left, of this weight.
pub type Walk { runs_left: Int, pub readonly count: Int, weight: i128 }

pub spec fn Side.has_walk(self, walk: Walk) -> Bool {
  0 <= walk.runs_left <= @stack.size()
    and walk.count == @outer(walk.runs_left).size
    and walk.weight == @outer(walk.runs_left).sum()
}

pub inline fn Side.walk(self) -> Walk {
  claim @has_walk(result) and result.count == @count

  proof outer_runs(self)
  Walk { runs_left: @stack.size(), count: @count, weight: @weight }
}

// The weight of the `count` furthest candidates. The walk passes every run that has none of them.
pub inline fn Side.outer_weight(self, count: Int, edit walk: Walk) -> i128 {
  proved require @has_walk(walk), 0 <= count <= walk.count
  claim @has_walk(walk) and count <= walk.count
  claim count <= @count and result == @candidates()[..count].sum()

  loop {
    invariant @has_walk(walk) and count <= walk.count

    proof outer_runs_come_first(self, walk.runs_left)
    excess = walk.count - count
    if excess == 0 { return walk.weight }

    passed = @stack.pass_back(walk.runs_left, excess)
    if passed.count > 0 {
      proof outer_runs_come_first(self, passed.start)
      prove 0 <= walk.weight - passed.weight <= total_weight by {
        runs.weights_fit(@outer(passed.start))
        runs.weights_fit(@outer(walk.runs_left))
      }

      walk = Walk {
        runs_left: passed.start,
        count: walk.count - passed.count,
        weight: walk.weight - passed.weight,
      }

      continue
    }

    run = @run(walk.runs_left - 1)
    if excess < run.count {
      proof ending_inside_a_run(@outer(walk.runs_left - 1), run.weight, run.count, excess)
      return walk.weight - excess * run.weight
    }

    walk.runs_left -= 1
    walk.count -= run.count
    walk.weight -= run.weight *% run.count
  }
}

proof fn outer_runs_come_first(side: Side, end: Int) {
  require 0 <= end <= side.stack.size()

  spec outer = side.outer(end)
  claim outer.size <= side.count and outer == side.candidates()[..outer.size]
  claim runs.are_weights(outer)

  runs_hold_candidates(side.stack)
  runs.split_runs(side.stack.run_weights(), side.stack.run_counts(), 0, end, side.stack.size())
}

proof fn ending_inside_a_run(before: [Int], weight: Int, count: Int, excess: Int) {
  require 0 <= excess <= count

  spec all = before + repeated(weight, count)
  claim all[..all.size - excess].sum() == all.sum() - excess * weight

  prove all[all.size - excess..] == repeated(weight, excess)
}

// The weight of the candidate that's next to the median.
pub fn Side.nearest_weight(self) -> i128 {
  claim result == @candidates()[@count - 1] and 1 <= result <= @weight - (@count - 1)
  claim every at in 0..@count - 1 { @candidates()[at] + result <= @weight }

  @stack.last().weight
}

pub inline fn Side.repay(edit self) {
  claim @candidates() == old @earned() and @loan() == 0
  claim @count == old @count and @weight == old @weight - old @loan()

  @weight -= @loan()
  @stack.set_loan(0)
  proof runs.weights_fit(@candidates())
}

// Scales each weight by a factor below 1.
pub inline fn Side.shrink(edit self, factor: Factor) {
  proved require factor.value() < factor_one, @loan() == 0
  claim @count == old @count and @weight <= old @weight and @loan() == 0
  claim @candidates() == scaled(old @candidates(), factor.value())
  claim @weight * factor_one <= old @weight * factor.value() + @count * factor_one

  proof runs.scaling_is_close(@candidates(), factor.value())
  proof runs.scaling_fits(@candidates(), factor.value())
  @weight = factor.new_total(@weight, @stack.scale(factor))
}

// Adds exactly `amount` to the side, in proportion to the weights that it has.
//
// A unit is held back for each candidate, so that all of them can be rounded up. The rest of
// `amount` is a loan to the furthest, where it splits no run. If that weren't repaid, it would pile
// up there, and could swamp an unlucky word next to it.
pub inline fn Side.grow(edit self, amount: i128) {
  proved require 0 <= amount <= total_weight - @weight, @loan() == 0
  claim @count == old @count and @weight == old @weight + amount
  claim @earned() == grown(old @candidates(), @weight)

  goal = @weight + amount
  factor = ratio(goal - @count, @weight)
  proof growth_is_close(@candidates(), goal, factor.value())

  // The scaled weights are at most `max_loan` short of the goal, so low bits give the exact gap.
  loan = LowBits(goal).minus(@stack.scale(factor))
  @stack.set_loan(loan)
  @weight = goal
}

// Each weight is scaled toward `goal`, less a unit for each.
pub spec fn grown(weights: [Int], goal: Int) -> [Int] {
  if weights.sum() < 1 {
    []
  } else {
    scaled(weights, (goal - weights.size) * factor_one / weights.sum())
  }
}

// Rounding up never passes the goal, and the factor's own rounding leaves it only a little short.
proof fn growth_is_close(candidates: [Int], goal: Int, factor: Int) {
  require runs.are_weights(candidates), 1 <= candidates.sum() <= goal <= total_weight
  require factor == (goal - candidates.size) * factor_one / candidates.sum()
  claim runs.can_scale_all(candidates, factor)
  claim 0 <= goal - scaled(candidates, factor).sum() <= max_loan

  runs.scaling_is_close(candidates, factor)
}

// Hands candidates across the median for as long as each one brings the sides' weights closer.
// With `on_tie`, it also hands over one that leaves them just as far apart.
pub inline fn Side.give_excess(edit self, edit other: Side, on_tie: Bool) {
  require @weight >= other.weight
  proved require @count + other.count <= max_candidates, @weight + other.weight <= total_weight
  claim @count + other.count == old @count + old other.count
  claim @weight + other.weight == old @weight + old other.weight
  claim not @has_excess(other.weight, on_tie) and not other.has_excess(@weight, not on_tie)

  // Every candidate keeps its weight and its place.
  claim in_order(@candidates(), other.candidates())
    == in_order(old @candidates(), old other.candidates())

  loop {
    invariant @count + other.count == old @count + old other.count
    invariant @weight + other.weight == old @weight + old other.weight
    invariant @weight >= other.weight
    invariant in_order(@candidates(), other.candidates())
      == in_order(old @candidates(), old other.candidates())

    Run { count, weight } = @stack.last()
    proof last_run_fits(@candidates(), weight, count)
    gap = @weight - other.weight - Int(not on_tie)
    if weight > gap { return }
    prove @count > 1

    // Each candidate that crosses narrows the gap by twice its weight.
    is_last = count * weight > gap >> 1
    prove if is_last { 0 <= gap / weight <= 2 * count }
    crossing = if is_last { Int((gap / weight + 1) >> 1) } else { count }

    prove 1 <= crossing <= count
        and if is_last {
          (2 * crossing - 1) * weight <= gap < (2 * crossing + 1) * weight
        } else {
          2 * crossing * weight <= gap
        } by {
      crossing_is_right(count, weight, gap, crossing)
    }

    proof crossing_keeps_order(@candidates(), other.candidates(), weight, count, crossing)
    @stack.remove_last(crossing)
    @count -= crossing
    @weight -= crossing * weight
    other.push(Run { count: crossing, weight })
    if is_last { return }
  }
}

proof fn last_run_fits(candidates: [Int], weight: Int, count: Int) {
  require runs.are_weights(candidates), 1 <= count <= candidates.size
  require candidates[candidates.size - count..] == repeated(weight, count)
  claim weight == candidates[candidates.size - 1]
    and weight >= 1
    and 0 <= count * weight <= candidates.sum()
  claim if candidates.size == 1 { weight == candidates.sum() }
}

proof fn crossing_is_right(count: Int, weight: Int, gap: Int, crossing: Int) {
  require 1 <= weight <= gap, count >= 1
  require crossing == if count * weight > gap / 2 { (gap / weight + 1) / 2 } else { count }
  claim 1 <= crossing <= count
  claim if count * weight > gap / 2 {
    (2 * crossing - 1) * weight <= gap < (2 * crossing + 1) * weight
  }
}

proof fn crossing_keeps_order(from: [Int], to: [Int], weight: Int, count: Int, crossing: Int) {
  require runs.are_weights(from), 1 <= crossing <= count <= from.size
  require from[from.size - count..] == repeated(weight, count)

  spec left = from[..from.size - crossing]
  claim in_order(left, to + repeated(weight, crossing)) == in_order(from, to)
  claim left.sum() == from.sum() - crossing * weight and left.size <= left.sum()
  claim if crossing < count { left[left.size - 1] == weight }
  claim if left.size == 0 { left.sum() == 0 }
}

// The candidates of two sides that face each other, from one end to the other.
pub spec fn in_order(first: [Int], second: [Int]) -> [Int] { first + second.reversed() }

// Whether the candidate next to the median belongs on the other side.
pub spec fn Side.has_excess(self, other_weight: Int, on_tie: Bool) -> Bool {
  gap = @weight - other_weight
  @candidates().last() is some(nearest) and (nearest < gap or (on_tie and nearest == gap))
}

inline fn Side.push(edit self, run: Run) {
  proved require run.count >= 1, run.weight >= 1
  proved require @count + run.count <= max_candidates,
    @weight + run.count * run.weight <= total_weight
  claim @candidates() == old @candidates() + repeated(run.weight, run.count)
  claim @count == old @count + run.count and @weight == old @weight + run.count * run.weight
  claim @candidates().last() == run.weight

  @stack.push(run)
  @count += run.count
  @weight += run.count * run.weight
}
