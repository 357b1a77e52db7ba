// Stores the candidates on one side of the median, as runs of equal weight.
import ./factor { Factor, can_scale, one, scaled }
import ./pool { Pool, pool_size }
import ./run_list { RunList }
import ./runs { one_by_one, repeated }
import ./side { max_candidates }

must not panic

// The first candidate is a run by itself, and is never removed. A long stack pools the runs that
// follow it, which seldom change but for their weights. The last runs are always loose.
pub type RunStack {
  first: i128,
  pools: List<Pool> = [],
  loose: RunList,
  age: Int where 0 <= it < regroup_age = 0,  // Scalings since the pools were last made afresh.
}
  claim @pools.size == 0 or @loose.size >= 1

// With more loose runs than this, the first of them are pooled. That leaves enough that the pool
// won't soon be needed back.
const most_loose = pool_size + 256

// Weights that differ only by rounding become equal as they shrink, which a fresh pool finds.
const regroup_age = 512

// Each candidate's weight, from the first run to the last.
pub spec fn RunStack.candidates(self) -> [Int] { one_by_one(@run_weights(), @run_counts()) }

// Each run's own weight, even if it's pooled.
pub spec fn RunStack.run_weights(self) -> [Int] {
  [@first] + @pools.flat_map(pool => pool.weights()) + @loose.weights()
}

pub spec fn RunStack.run_counts(self) -> [Int] {
  [1] + @pools.flat_map(pool => pool.counts()) + @loose.counts()
}

pub proof fn runs_hold_candidates(stack: RunStack) {
  spec (weights, counts) = (stack.run_weights(), stack.run_counts())
  claim weights.size == counts.size == stack.size() and every count in counts { count >= 1 }
  claim stack.candidates() == one_by_one(weights, counts)
}

pub fn RunStack.new(first: i128) -> RunStack {
  claim result.candidates() == [first]

  RunStack { first, loose: RunList() }
}

pub fn RunStack.size(self) -> Int { 1 + @pooled_runs() + @loose.size }

fn RunStack.pooled_runs(self) -> Size { pool_size * @pools.size }

pub fn RunStack.has_pool(self) -> Bool { not @pools.is_empty() }

// A run's count and weight.
pub inline fn RunStack.get(self, at: Int) -> (Int, i128) {
  proved require 0 <= at < @size()
  claim result.0 == @run_counts()[at] and result.1 == @run_weights()[at]

  if at == 0 { return (1, @first) }
  if at <= @pooled_runs() {
    return @pools[(at - 1) / pool_size].get((at - 1) % pool_size)
  }

  @loose.get(at - 1 - @pooled_runs())
}

// The same as `Pool.pass_back`, for the pool of the run before `end`. It passes no loose run.
pub inline fn RunStack.pass_back(self, end: Int, most: Size) -> (Int, Int, i128) {
  if not 1 < end <= 1 + @pooled_runs() { return (end, 0, 0) }

  index = (end - 2) / pool_size
  first = 1 + index * pool_size
  (start, count, weight) = @pools[index].pass_back(end - first, most)
  (first + start, count, weight)
}

// The last run's count and weight.
pub inline fn RunStack.last(self) -> (Int, i128) {
  claim result.0 == @run_counts()[@size() - 1] and 1 <= result.0 <= @candidates().size
  claim @candidates()[@candidates().size - result.0..] == repeated(result.1, result.0)
  claim @candidates().size == 1 or result.0 < @candidates().size

  if @loose.size == 0 { (1, @first) } else { @loose.get(@loose.size - 1) }
}

// Adds up `term` of each run's count and weight, in no set order. Runs of equal weight may be taken
// as one, and `term` also gets the padding, so it has to be in proportion to the count.
pub inline fn RunStack.sum(self, term: fn(F64, F64) -> F64) -> F64 {
  var total = term(1.0, F64(@first)) + @loose.sum(term)
  for pool in @pools { total += pool.sum(term) }
  total
}

pub inline fn RunStack.push(edit self, count: Int, weight: i128) {
  proved require count >= 1, @candidates().size + count <= max_candidates
  claim @candidates() == old @candidates() + repeated(weight, count)

  @loose.push(count, weight)
  if @loose.size > most_loose { @add_pool() }
}

// Removes some or all of the last run's candidates.
pub inline fn RunStack.remove_last(edit self, count: Int) {
  proved require @candidates().size > 1, 1 <= count <= @run_counts()[@size() - 1]
  claim @candidates() == (old @candidates())[..(old @candidates()).size - count]

  @loose.remove_last(count)
  if @loose.size == 0 and @pools.pop() is some(pool) { @loose = pool.runs() }
}

// Scales each weight, and returns the low 64 bits of their new total.
pub inline fn RunStack.scale(edit self, factor: Factor) -> Int {
  proved require every weight in @candidates() { can_scale(weight, factor.value()) }
  claim @candidates() == scaled(old @candidates(), factor.value())
  claim (result - @candidates().sum()) % one == 0

  @age = (@age + 1) % regroup_age
  if @age == 0 { @regroup() }

  @first = factor.scale(@first)
  var low_bits = Int.wrap(@first) +% @loose.scale(factor)
  for edit pool in @pools {
    pool.scale(factor)
    low_bits = low_bits +% Int.wrap(pool.weight)
  }

  low_bits
}

pub inline fn RunStack.add_to_first(edit self, units: Int) {
  proved require 0 <= units, @candidates()[0] + units <= i128.max_value()
  claim @candidates() == [old @candidates()[0] + units] + (old @candidates())[1..]

  @first += units
}

fn RunStack.add_pool(edit self) {
  proved require @loose.size > pool_size
  claim @run_weights() == old @run_weights() and @run_counts() == old @run_counts()

  var rest = RunList()
  for at in pool_size..@loose.size {
    (count, weight) = @loose.get(at)
    rest.push(count, weight)
  }

  @pools.push(Pool(@loose))
  @loose = rest
}

fn RunStack.regroup(edit self) {
  claim @run_weights() == old @run_weights() and @run_counts() == old @run_counts()

  for edit pool in @pools { pool = Pool(pool.runs()) }
}
