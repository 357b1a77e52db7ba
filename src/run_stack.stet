// Stores the candidates on one side of the median, as runs of equal weight.
import ./factor { Factor, LowBits, scaled }
import ./pool { Pool, Stretch, pool_has_runs, pool_size }
import ./run_list { RunList }
import ./runs { are_weights, can_scale_all, one_by_one, repeated }
import ./weights { Run, max_candidates, max_loan, total_weight }

must not panic

// The first candidate is a run by itself, and is never removed. A long stack pools the runs that
// follow it, which seldom change but for their weights. The last runs are always loose.
pub type RunStack {
  first: i128,
  pub readonly loan: Size = 0,  // How much of the first weight is a loan.
  pools: List<Pool> = [],
  loose: RunList,
  age: Int where 0 <= it < regroup_age = 0,  // Scalings since the pools were last made afresh.
}
  claim (@pools.size == 0 or @loose.size >= 1) and @loose.size <= most_loose
  claim are_weights(@candidates()) and @loan < @first and @loan <= max_loan

// With more loose runs than this, the first of them are pooled. That leaves enough that the pool
// won't soon be needed back.
const most_loose = pool_size + 256

// Weights that differ only by rounding become equal as they shrink, which a fresh pool finds.
const regroup_age = 512

// Each candidate's weight, from the first run to the last.
pub spec fn RunStack.candidates(self) -> [Int] { [@first] + pooled(@pools) + @loose.candidates() }

// Each run's own weight, even if it's pooled.
pub spec fn RunStack.run_weights(self) -> [Int] {
  [@first] + pooled_weights(@pools) + @loose.weights()
}

pub spec fn RunStack.run_counts(self) -> [Int] { [1] + pooled_counts(@pools) + @loose.counts() }

// The candidates in the first `end` runs.
pub spec fn RunStack.outer(self, end: Int) -> [Int] {
  runs.up_to(end, @run_weights(), @run_counts())
}

pub spec fn RunStack.last_count(self) -> Int { @loose.counts().last() else 1 }

spec fn pooled(pools: [Pool]) -> [Int] { pools.flat_map(pool => pool.candidates()) }
spec fn pooled_weights(pools: [Pool]) -> [Int] { pools.flat_map(pool => pool.weights()) }
spec fn pooled_counts(pools: [Pool]) -> [Int] { pools.flat_map(pool => pool.counts()) }

pub proof fn runs_hold_candidates(stack: RunStack) {
  spec (weights, counts) = (stack.run_weights(), stack.run_counts())
  claim weights.size == counts.size == stack.size() and every count in counts { count >= 1 }
  claim stack.candidates() == one_by_one(weights, counts)

  (middle_weights, middle_counts) = (pooled_weights(stack.pools), pooled_counts(stack.pools))
  pools_hold_candidates(stack.pools)
  runs.adding_a_run([], [], stack.first, 1)
  runs.join_runs(
    [stack.first] + middle_weights,
    [1] + middle_counts,
    stack.loose.weights(),
    stack.loose.counts(),
  )
}

proof fn pools_hold_candidates(pools: [Pool]) {
  spec (weights, counts) = (pooled_weights(pools), pooled_counts(pools))
  claim weights.size == counts.size == pool_size * pools.size
    and every count in counts { count >= 1 }
  claim pooled(pools) == one_by_one(weights, counts)

  if pools.last() is some(last) {
    earlier = pools[..pools.size - 1]
    pools_hold_candidates(earlier)
    pool_has_runs(last)
    runs.join_runs(pooled_weights(earlier), pooled_counts(earlier), last.weights(), last.counts())
  }
}

proof fn next_pool(pools: [Pool], at: Int) {
  require 0 <= at < pools.size
  claim pooled(pools[..at + 1]) == pooled(pools[..at]) + pools[at].candidates()
  claim pooled_weights(pools[..at + 1]) == pooled_weights(pools[..at]) + pools[at].weights()
  claim pooled_counts(pools[..at + 1]) == pooled_counts(pools[..at]) + pools[at].counts()
}

// Where one pool's runs are among all of the stack's.
proof fn pool_is_in_place(stack: RunStack, index: Int) {
  require 0 <= index < stack.pools.size

  spec (pool, first) = (stack.pools[index], 1 + index * pool_size)
  claim stack.run_weights().size == stack.run_counts().size >= first + pool_size
  claim stack.run_weights()[first..first + pool_size] == pool.weights()
  claim stack.run_counts()[first..first + pool_size] == pool.counts()

  (before, after) = (stack.pools[..index], stack.pools[index + 1..])
  runs_hold_candidates(stack)
  pools_hold_candidates(before)
  pool_has_runs(pool)
  prove stack.pools == before + [pool] + after
  prove pooled_weights(stack.pools)
    == pooled_weights(before) + pool.weights() + pooled_weights(after)
  prove pooled_counts(stack.pools) == pooled_counts(before) + pool.counts() + pooled_counts(after)
}

proof fn ending_in_a_pool(stack: RunStack, index: Int, end: Int) {
  require 0 <= index < stack.pools.size, 0 <= end <= pool_size

  spec (pool, first) = (stack.pools[index], 1 + index * pool_size)
  claim stack.outer(first + end) == stack.outer(first) + pool.outer(end)

  pool_is_in_place(stack, index)
  runs.split_runs(stack.run_weights(), stack.run_counts(), 0, first, first + end)
}

pub fn RunStack.new(first: i128) -> RunStack {
  proved require 1 <= first <= total_weight
  claim result.candidates() == [first] and result.loan == 0

  RunStack { first, loose: RunList() }
}

pub fn RunStack.size(self) -> Int { 1 + @pooled_runs() + @loose.size }

fn RunStack.pooled_runs(self) -> Int { pool_size * @pools.size }

pub fn RunStack.has_pool(self) -> Bool { not @pools.is_empty() }

pub inline fn RunStack.get(self, at: Int) -> Run {
  proved require 0 <= at < @size()
  claim result.count == @run_counts()[at] and result.weight == @run_weights()[at]

  proof pools_hold_candidates(@pools)
  proof if 0 < at <= @pooled_runs() { pool_is_in_place(self, (at - 1) / pool_size) }
  if at == 0 { return Run { count: 1, weight: @first } }
  if at <= @pooled_runs() {
    return @pools[(at - 1) / pool_size].get((at - 1) % pool_size)
  }

  @loose.get(at - 1 - @pooled_runs())
}

// The same as `Pool.pass_back`, for the pool of the run before `end`. It passes no loose run.
pub inline fn RunStack.pass_back(self, end: Int, most: Size) -> Stretch {
  proved require end >= 0
  claim 0 <= result.start <= end and 0 <= result.count <= most
  claim result.count == @outer(end).size - @outer(result.start).size
  claim result.weight == @outer(end).sum() - @outer(result.start).sum()

  if not 1 < end <= 1 + @pooled_runs() { return Stretch { start: end, count: 0, weight: 0 } }

  index = (end - 2) / pool_size
  first = 1 + index * pool_size
  passed = @pools[index].pass_back(end - first, most)
  proof ending_in_a_pool(self, index, passed.start)
  proof ending_in_a_pool(self, index, end - first)
  Stretch { ..passed, start: first + passed.start }
}

pub inline fn RunStack.last(self) -> Run {
  claim result.count == @last_count() and 1 <= result.count <= @candidates().size
  claim @candidates()[@candidates().size - result.count..] == repeated(result.weight, result.count)

  if @loose.size == 0 { return Run { count: 1, weight: @first } }
  proof runs.next_run(@loose.weights(), @loose.counts(), 0, @loose.size - 1)
  @loose.get(@loose.size - 1)
}

// Adds up `term` of each run's count and weight, in no set order. Runs of equal weight may be taken
// as one, and `term` also gets the padding, so it has to be in proportion to the count.
pub inline fn RunStack.sum(self, term: fn(F64, F64) -> F64) -> F64 {
  var total = term(1.0, F64(@first)) + @loose.sum(term)
  for pool in @pools { total += pool.sum(term) }
  total
}

pub inline fn RunStack.push(edit self, run: Run) {
  proved require run.count >= 1, run.weight >= 1, @candidates().size + run.count <= max_candidates
  proved require @candidates().sum() + run.count * run.weight <= total_weight
  claim @candidates() == old @candidates() + repeated(run.weight, run.count)

  if @loose.size == most_loose { @add_pool() }
  spec before = @candidates()
  proof runs.adding_a_run(@loose.weights(), @loose.counts(), run.weight, run.count)
  proof runs.repeated_sum(run.weight, run.count)
  @loose.push(run)
  prove [@first] + pooled(@pools) + @loose.candidates() == before + repeated(run.weight, run.count)
}

// Removes some or all of the last run's candidates.
pub inline fn RunStack.remove_last(edit self, count: Int) {
  proved require @candidates().size > 1, 1 <= count <= @last_count()
  claim @candidates() == (old @candidates())[..(old @candidates()).size - count]

  spec before = @candidates()
  spec gone = repeated(@loose.weights()[@loose.size - 1], count)
  @loose.remove_last(count)
  spec kept = [@first] + pooled(@pools) + @loose.candidates()
  prove before == kept + gone
  if @loose.size == 0 {
    proof if @pools.size > 0 { next_pool(@pools, @pools.size - 1) }
    if @pools.pop() is some(pool) { @loose = pool.runs() }
  }

  prove [@first] + pooled(@pools) + @loose.candidates() == kept
}

// Scales each weight, and returns the low 64 bits of their new total.
pub inline fn RunStack.scale(edit self, factor: Factor) -> LowBits {
  proved require can_scale_all(@candidates(), factor.value()), @loan == 0
  claim @candidates() == scaled(old @candidates(), factor.value())
  claim result.are_of(@candidates().sum())

  spec before = self
  proof {
    runs.scaling_fits(@candidates(), factor.value())
    runs.parts_can_scale([@first] + pooled(@pools), @loose.candidates(), factor.value())
    runs.parts_can_scale([@first], pooled(@pools), factor.value())
    runs.runs_can_scale(@loose.weights(), @loose.counts(), factor.value())
    runs.scaling_runs(@loose.weights(), @loose.counts(), factor.value())
  }

  @age = (@age + 1) % regroup_age
  if @age == 0 { regroup(edit @pools) }

  @first = factor.scale(@first)
  low_bits = LowBits(@first).plus(scale_pools(edit @pools, factor)).plus(@loose.scale(factor))
  prove [@first] + pooled(@pools) + @loose.candidates()
    == scaled(before.candidates(), factor.value())
  prove low_bits.are_of(@first + pooled(@pools).sum() + @loose.candidates().sum())
  low_bits
}

inline fn scale_pools(edit pools: [Pool], factor: Factor) -> LowBits {
  proved require can_scale_all(pooled(pools), factor.value())
  claim pools.size == (old pools).size
    and pooled(pools) == scaled(pooled(old pools), factor.value())
  claim result.are_of(pooled(pools).sum())

  var low_bits = LowBits(0)
  for at in 0..pools.size {
    invariant pools.size == (old pools).size and pools[at..] == (old pools)[at..]
    invariant pooled(pools[..at]) == scaled(pooled((old pools)[..at]), factor.value())
    invariant low_bits.are_of(pooled(pools[..at]).sum())

    prove pools[at] == (old pools)[at]
    spec done = pools[..at]
    proof pool_can_scale(old pools, at, factor.value())
    pools[at].scale(factor)
    low_bits = low_bits.plus(LowBits(pools[at].weight))
    prove pools[..at] == done
    proof next_pool(pools, at)
  }

  low_bits
}

proof fn pool_can_scale(pools: [Pool], at: Int, factor: Int) {
  require 0 <= at < pools.size, can_scale_all(pooled(pools), factor)
  claim can_scale_all(pools[at].candidates(), factor)
  claim scaled(pooled(pools[..at + 1]), factor)
    == scaled(pooled(pools[..at]), factor) + scaled(pools[at].candidates(), factor)

  runs.parts_can_scale(pooled(pools[..at + 1]), pooled(pools[at + 1..]), factor)
  runs.parts_can_scale(pooled(pools[..at]), pools[at].candidates(), factor)
}

// Replaces the first candidate's loan.
pub inline fn RunStack.set_loan(edit self, units: Int) {
  spec change = units - old @loan
  proved require 0 <= units <= max_loan, units - @loan <= total_weight - @candidates().sum()
  claim @loan == units and @candidates() == runs.add_to_first(old @candidates(), change)
  claim @candidates().sum() == (old @candidates()).sum() + change
  claim @candidates().size == (old @candidates()).size

  proof runs.weights_fit(@candidates())
  spec rest = pooled(@pools) + @loose.candidates()
  prove @candidates() == [@first] + rest
    and @candidates()[1..] == rest
    and @candidates()[0] == @first
  proof runs.parts_are_weights([@first], rest)
  (@first, @loan) = (@first + (units - @loan), units)
  prove [@first] + pooled(@pools) + @loose.candidates() == [@first] + rest
}

fn RunStack.add_pool(edit self) {
  proved require @loose.size == most_loose
  claim @candidates() == old @candidates() and @loose.size < most_loose

  var rest = RunList()
  for at in pool_size..@loose.size {
    invariant rest.weights() == @loose.weights()[pool_size..at]
    invariant rest.counts() == @loose.counts()[pool_size..at]

    rest.push(@loose.get(at))
  }

  proof runs.parts_are_weights([@first] + pooled(@pools), @loose.candidates())
  proof runs.split_runs(@loose.weights(), @loose.counts(), 0, pool_size, @loose.size)
  pool = Pool(@loose)
  prove pooled(@pools + [pool]) == pooled(@pools) + pool.candidates()
  @pools.push(pool)
  @loose = rest
}

fn regroup(edit pools: [Pool]) {
  claim pools.size == (old pools).size and pooled(pools) == pooled(old pools)

  for at in 0..pools.size {
    spec done = pools[..at]
    pools[at] = Pool(pools[at].runs())
    prove pools[..at] == done and pools[at].candidates() == (old pools)[at].candidates()
  }
}
