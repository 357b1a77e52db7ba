// Stores the candidates on one side of the median, as runs of equal weight.
import ./factor { Factor, can_scale, one, scaled }
import ./pool { Pool }
import ./run_list { RunList }
import ./runs { one_by_one, repeated }
import ./side { max_candidates }

must not panic

// The first candidate is a run by itself, and is never removed. A long stack pools the runs that
// follow it, which seldom change but for their weights. The last runs are always loose.
pub type RunStack {
  first: i128,
  pool: Pool? = none,
  loose: RunList,
  most_loose: Size = least_pooled,  // Pushing more runs than this pools them again.
}
  claim @pool is none or @loose.size >= 1
  claim @candidates().size <= max_candidates

// Fewer runs than this don't repay the time that it takes to pool them.
const least_pooled = 1024

// Each candidate's weight, from the first run to the last.
pub spec fn RunStack.candidates(self) -> [Int] {
  [@first] + (if @pool is some(pool) { pool.candidates() } else { [] }) + @loose.candidates()
}

// Each run's own weight, even if it's pooled.
pub spec fn RunStack.run_weights(self) -> [Int] {
  [@first] + (if @pool is some(pool) { pool.weights() } else { [] }) + @loose.weights()
}

pub spec fn RunStack.run_counts(self) -> [Int] {
  [1] + (if @pool is some(pool) { pool.counts() } else { [] }) + @loose.counts()
}

pub proof fn runs_hold_candidates(stack: RunStack) {
  spec (weights, counts) = (stack.run_weights(), stack.run_counts())
  claim weights.size == counts.size == stack.size() and every count in counts { count >= 1 }
  claim stack.candidates() == one_by_one(weights, counts)
}

pub fn RunStack.new(first: i128) -> RunStack {
  claim result.candidates() == [first]

  RunStack { first, loose: RunList() }
}

pub fn RunStack.size(self) -> Int { 1 + @pooled_runs() + @loose.size }

fn RunStack.pooled_runs(self) -> Size { @pool?.size() else 0 }

pub fn RunStack.has_pool(self) -> Bool { @pool is not none }

// A run's count and weight.
pub inline fn RunStack.get(self, at: Int) -> (Int, i128) {
  proved require 0 <= at < @size()
  claim result.0 == @run_counts()[at] and result.1 == @run_weights()[at]

  if at == 0 { return (1, @first) }
  if @pool is some(pool) and at <= pool.size() { return pool.get(at - 1) }
  @loose.get(at - 1 - @pooled_runs())
}

// The last run's count and weight.
pub inline fn RunStack.last(self) -> (Int, i128) {
  claim result.0 == @run_counts()[@size() - 1] and 1 <= result.0 <= @candidates().size
  claim @candidates()[@candidates().size - result.0..] == repeated(result.1, result.0)
  claim @candidates().size == 1 or result.0 < @candidates().size

  if @loose.size == 0 { (1, @first) } else { @loose.get(@loose.size - 1) }
}

// Adds up `term` of each run's count and weight, in no set order. Runs of equal weight may be taken
// as one, and `term` also gets the padding, so it has to be in proportion to the count.
pub inline fn RunStack.sum(self, term: fn(F64, F64) -> F64) -> F64 {
  pooled = if @pool is some(pool) { pool.sum(term) } else { 0.0 }
  term(1.0, F64(@first)) + pooled + @loose.sum(term)
}

pub inline fn RunStack.push(edit self, count: Int, weight: i128) {
  proved require count >= 1, @candidates().size + count <= max_candidates
  claim @candidates() == old @candidates() + repeated(weight, count)

  @loose.push(count, weight)
  if @loose.size > @most_loose { @pool_again() }
}

// Removes some or all of the last run's candidates.
pub inline fn RunStack.remove_last(edit self, count: Int) {
  proved require @candidates().size > 1, 1 <= count <= @run_counts()[@size() - 1]
  claim @candidates() == (old @candidates())[..(old @candidates()).size - count]

  @loose.remove_last(count)
  if @loose.size == 0 and @pool is not none { @pool_again() }
}

// Scales each weight, and returns the low 64 bits of their new total.
pub inline fn RunStack.scale(edit self, factor: Factor) -> Int {
  proved require every weight in @candidates() { can_scale(weight, factor.value()) }
  claim @candidates() == scaled(old @candidates(), factor.value())
  claim (result - @candidates().sum()) % one == 0

  @first = factor.scale(@first)
  pooled = if edit @pool is some(pool) { pool.scale(factor) } else { 0 }
  Int.wrap(@first) +% pooled +% @loose.scale(factor)
}

pub inline fn RunStack.add_to_first(edit self, units: Int) {
  proved require 0 <= units, @candidates()[0] + units <= i128.max_value()
  claim @candidates() == [old @candidates()[0] + units] + (old @candidates())[1..]

  @first += units
}

// Pools all but the runs that are likely to be split or removed soon, if there are enough.
fn RunStack.pool_again(edit self) {
  claim @candidates() == old @candidates()

  var all = RunList()
  for at in 1..@size() {
    (count, weight) = @get(at)
    all.push(count, weight)
  }

  if all.size < least_pooled {
    (@pool, @loose, @most_loose) = (none, all, least_pooled)
    return
  }

  // A wider margin means pooling less often, but weighing more runs that could have been grouped.
  margin = 8 * all.size.isqrt()
  var loose = RunList()
  for at in all.size - margin..all.size {
    (count, weight) = all.get(at)
    loose.push(count, weight)
  }

  (@pool, @loose, @most_loose) = (Pool(all, all.size - margin), loose, 2 * margin)
}
