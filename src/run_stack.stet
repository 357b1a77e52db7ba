// Stores runs of candidates that have equal weight, so that vectors can reweigh them all.
import ./pool { Pool, pool_stands_for_runs, scaled_pool_holds_scaled_runs }
import ./runs { are_counts, are_weights, lowered, one_by_one, repeated }
import ./scaling { Factor, block, can_scale, factor_bits, lanes, one, scale, scaled }
import ./side { max_candidates, total_weight }

must not panic

// The runs are at `start..end` of two lists of whole vectors. The rest has counts of 0, and is room
// to add runs at either end. Equal neighbors are only joined when that room runs out.
//
// A long stack pools its middle, which seldom changes but for its weights. In place of a weight,
// each run at `pool_start..pool_end` has its group in the pool.
pub type RunStack {
  weights: List<Int>,
  counts: List<Int>,
  start: Size,
  end: Size,
  pool: Pool? = none,
  pool_start: Size = 0,
  pool_end: Size = 0,
  loose_count: Int = Int.max_value(),  // Taking back from this many candidates needs a tidy first.
  most_taken: Int = 0,                 // The most that were taken back from since the last one.
}
  claim @start <= @end <= @counts.size == @weights.size and @counts.size % lanes == 0
  claim @counts.size >= 2 * least_room
  claim every at, count in @counts {
    if @start <= at < @end { count >= 1 } else { count == 0 }
  }
  claim if @pool is none { @pool_end == 0 } else { @start < @pool_start < @pool_end < @end }
  claim if @pool is some(pool) {
    @pool_start % lanes == 0
      and @pool_end % lanes == 0
      and @loose_count <= @loose(@start, @pool_start).size
      and pool.holds(@groups(), pooled_weights(pool, @groups()), @counts[@pool_start..@pool_end])
  }

  claim are_weights(@candidates())

// Each candidate's weight, from the first run to the last.
pub spec fn RunStack.candidates(self) -> [Int] {
  match @pool {
    none => @loose(@start, @end)
    some(pool) => @loose(@start, @pool_start) + @pooled(pool) + @loose(@pool_end, @end)
  }
}

spec fn RunStack.loose(self, from: Int, to: Int) -> [Int] {
  one_by_one(stretch(@weights, from, to), stretch(@counts, from, to))
}

spec fn RunStack.groups(self) -> [Int] { stretch(@weights, @pool_start, @pool_end) }

spec fn RunStack.pooled(self, pool: Pool) -> [Int] {
  one_by_one(pooled_weights(pool, @groups()), stretch(@counts, @pool_start, @pool_end))
}

// Each run's own weight, even if it's pooled.
pub spec fn RunStack.run_weights(self) -> [Int] {
  pool = @pool else return stretch(@weights, @start, @end)
  stretch(@weights, @start, @pool_start)
    + pooled_weights(pool, @groups())
    + stretch(@weights, @pool_end, @end)
}

pub spec fn RunStack.run_counts(self) -> [Int] { stretch(@counts, @start, @end) }

spec fn pooled_weights(pool: Pool, groups: [Int]) -> [Int] {
  groups.map(group => pool.weight(group) else 0)
}

spec fn stretch(numbers: [Int], from: Int, to: Int) -> [Int] {
  if 0 <= from <= to <= numbers.size { numbers[from..to] } else { [] }
}

pub proof fn runs_hold_candidates(stack: RunStack) {
  spec (weights, counts) = (stack.run_weights(), stack.run_counts())
  claim weights.size == counts.size == stack.size() and every count in counts { count >= 1 }
  claim stack.candidates() == one_by_one(weights, counts)

  if stack.pool is some(pool) {
    (from, to) = (stack.pool_start - stack.start, stack.pool_end - stack.start)
    runs.split_runs(weights, counts, 0, to, counts.size)
    runs.split_runs(weights, counts, 0, from, to)
    prove weights[..from] == stack.weights[stack.start..stack.pool_start]
    prove weights[from..to] == pooled_weights(pool, stack.groups())
    prove weights[to..] == stack.weights[stack.pool_end..stack.end]
  }
}

const least_room = 2 * lanes

// Fewer runs than this don't repay the time that it takes to pool them.
const least_pooled = 1024

pub fn RunStack.new() -> RunStack {
  claim result.candidates() == []

  blank = List.filled(3 * least_room, 0)
  RunStack { weights: blank, counts: blank, start: least_room, end: least_room }
}

pub fn RunStack.size(self) -> Size { @end - @start }

pub fn RunStack.has_pool(self) -> Bool { @pool is not none }

// A run's count and weight.
pub inline fn RunStack.get(self, index: Int) -> (Int, Int) {
  proved require 0 <= index < @size()
  claim result == (@run_counts()[index], @run_weights()[index])

  at = @start + index
  if @pool is some(pool) and @pool_start <= at < @pool_end {
    return (@counts[at], pool.weight_of(@weights[at]))
  }

  (@counts[at], @weights[at])
}

// The last run's count and weight.
pub inline fn RunStack.last(self) -> (Int, Int) {
  proved require @candidates().size >= 1
  claim @size() >= 1 and result.0 == @run_counts()[@size() - 1]
  claim 1 <= result.0 <= @candidates().size
  claim @candidates()[@candidates().size - result.0..] == repeated(result.1, result.0)

  (@counts[@end - 1], @weights[@end - 1])
}

// Adds up `term` of each run's count and weight, in no set order. Runs of equal weight may be taken
// as one, and `term` also gets the padding, so it has to be in proportion to the count.
pub inline fn RunStack.sum(self, term: fn(F64, F64) -> F64) -> F64 {
  var start = @start, total = 0.0
  if @pool is some(pool) {
    total = pool.sum(term) + @sum_loose(@start, @pool_start, term)
    start = @pool_end
  }

  total + @sum_loose(start, @end, term)
}

inline fn RunStack.sum_loose(self, start: Size, end: Size, term: fn(F64, F64) -> F64) -> F64 {
  proved require start <= end <= @counts.size

  (first, last) = whole_vectors(start, end)
  scaling.sum_runs(@weights[first..last], @counts[first..last], term)
}

pub inline fn RunStack.push(edit self, count: Int, weight: Int) {
  require count >= 1
  proved require weight >= 1 and @candidates().size + count <= max_candidates
  proved require @candidates().sum() + count * weight <= total_weight
  claim @candidates() == old @candidates() + repeated(weight, count)

  if @end == @counts.size { @tidy() }
  spec before = self
  (@weights[@end], @counts[@end]) = (weight, count)
  @end += 1
  proof runs.next_run(@weights, @counts, max(@start, @pool_end), @end - 1)
  proof runs.repeated_sum(weight, count)
  prove @weights[..@end - 1] == before.weights[..@end - 1]
    and @counts[..@end - 1] == before.counts[..@end - 1]
  prove @candidates() == before.candidates() + repeated(weight, count)
}

// Removes some or all of the last run's candidates.
pub inline fn RunStack.remove_last(edit self, count: Int) {
  proved require @size() >= 1 and 1 <= count <= @run_counts()[@size() - 1]
  claim @candidates() == (old @candidates())[..(old @candidates()).size - count]

  reaches_pool = @end - 1 == @pool_end and count == @counts[@end - 1]
  if reaches_pool { @release_pool() }

  spec (before, last) = (self, @end - 1)
  spec gone = repeated(@weights[last], count)
  proof runs.next_run(@weights, @counts, max(@start, @pool_end), last)
  @counts[@end - 1] -= count
  proof runs.next_run(@weights, @counts, max(@start, @pool_end), last)
  prove @counts[..last] == before.counts[..last]
  prove repeated(@weights[last], before.counts[last])
    == repeated(@weights[last], @counts[last]) + gone
  @end -= Int(@counts[@end - 1] == 0)
  prove before.candidates() == @candidates() + gone
  proof runs.parts_are_weights(@candidates(), gone)
  if reaches_pool { @tidy() }
}

// Scales each weight by a factor below 1, but never to 0, and returns their new total.
pub inline fn RunStack.shrink(edit self, factor: Factor) -> Int {
  proved require factor < one, can_scale(@candidates(), factor)
  claim @candidates() == scaled(old @candidates(), factor) and result == @candidates().sum()

  @rescale(factor, is_growing: false)
}

// Scales each weight by a factor of at least 1, adds a unit to it, and returns their new total.
pub inline fn RunStack.grow(edit self, factor: Factor) -> Int {
  proved require factor >= one, can_scale(@candidates(), factor)
  claim @candidates() == scaled(old @candidates(), factor) and result == @candidates().sum()

  @rescale(factor, is_growing: true)
}

inline fn RunStack.rescale(edit self, factor: Factor, is_growing: Bool) -> Int {
  proved require is_growing == (factor >= one), can_scale(@candidates(), factor)
  claim @candidates() == scaled(old @candidates(), factor) and result == @candidates().sum()

  spec before = self
  proof scaling.scaling_keeps_weights(@candidates(), factor)
  var start = @start, total = 0
  if edit @pool is some(pool) {
    spec was = pool
    spec (front, middle) = (before.loose(@start, @pool_start), before.pooled(was))
    spec (weights, counts) = (pooled_weights(was, before.groups()), @counts[@pool_start..@pool_end])
    proof scaling.parts_can_scale(front + middle, before.loose(@pool_end, @end), factor)
    proof scaling.parts_can_scale(front, middle, factor)
    proof pool_stands_for_runs(was, before.groups(), weights, counts, factor)
    total = if is_growing { pool.grow(factor) } else { pool.shrink(factor) }
    proof scaled_pool_holds_scaled_runs(
      was,
      pool,
      before.weights[@pool_start..@pool_end],
      weights,
      counts,
      factor,
    )
    proof scaling.scaling_runs(weights, scaled(weights, factor), counts, factor)
    prove pooled_weights(pool, before.groups()) == scaled(weights, factor)
    total += rescale_loose(edit @weights, @counts, @start, @pool_start, factor, is_growing)
    start = @pool_end
    prove @weights[@pool_start..] == before.weights[@pool_start..]
  }

  spec between = @weights
  total += rescale_loose(edit @weights, @counts, start, @end, factor, is_growing)
  prove @weights[..@pool_end] == between[..@pool_end]
  prove if @pool is not none {
    @groups() == before.groups() and @weights[@start..@pool_start] == between[@start..@pool_start]
  }

  prove @candidates() == scaled(before.candidates(), factor)
  total
}

// Scales the runs at `start..end`, and whatever padding fills out their vectors.
inline fn rescale_loose(
  edit weights: [Int],
  counts: [Int],
  start: Size,
  end: Size,
  factor: Factor,
  is_growing: Bool,
) -> Int {
  proved require is_padded(weights, counts, start, end), is_growing == (factor >= one)
  proved require can_scale(one_by_one(weights[start..end], counts[start..end]), factor)
  claim weights.size == counts.size and every at, before in old weights {
    start.round_down(lanes) <= at < end.round_up(lanes) or weights[at] == before
  }

  spec goal = scaled(one_by_one((old weights)[start..end], counts[start..end]), factor)
  claim one_by_one(weights[start..end], counts[start..end]) == goal and result == goal.sum()

  (first, last) = whole_vectors(start, end)
  proof runs.padding_is_ignored(weights, counts, first, start, end, last)
  total = scaling.rescale_runs(edit weights[first..last], counts[first..last], factor, is_growing)
  proof scaling.scaling_runs(
    (old weights)[first..last],
    weights[first..last],
    counts[first..last],
    factor,
  )
  proof runs.padding_is_ignored(weights, counts, first, start, end, last)
  total
}

inline fn whole_vectors(start: Size, end: Size) -> (Int, Int) {
  claim result.0 == start.round_down(lanes) and result.1 == end.round_up(lanes)

  (start & -lanes, (end + lanes - 1) & -lanes)
}

spec fn is_padded(weights: [Int], counts: [Int], start: Size, end: Size) -> Bool {
  start <= end <= counts.size == weights.size
    and counts.size % lanes == 0
    and are_counts(counts)
    and every at in start.round_down(lanes)..end.round_up(lanes) {
      start <= at < end or counts[at] == 0
    }
}

// The same as `grow`, for a ratio of `top` to `bottom` that's too large to be a Factor.
pub fn RunStack.grow_greatly(edit self, top: Int, bottom: Int) -> Int {
  proved require 1 <= bottom <= top, can_scale(@candidates(), top * one / bottom)
  claim @candidates() == scaled(old @candidates(), top * one / bottom)
    and result == @candidates().sum()

  @release_pool()
  times = top / bottom
  fraction: Factor = Int((i128(top % bottom) << factor_bits) / bottom)
  spec factor = top * one / bottom
  proof scaling.scaling_keeps_weights(@candidates(), factor)
  proof growing_greatly(@candidates(), times, fraction, factor)
  @reweigh(weight => grow_weight_greatly(weight, times, fraction))
}

inline fn grow_weight_greatly(weight: Int, times: Int, fraction: Factor) -> Int {
  claim if 0 <= weight <= total_weight
      and times >= 1
      and fraction < one
      and weight * (times * one + fraction) <= total_weight * one {
    result == weight * (times * one + fraction) / one + 1
  }

  weight *% times +% scale(weight, fraction) +% 1
}

proof fn growing_greatly(candidates: List<Int>, times: Int, fraction: Factor, factor: Int) {
  require can_scale(candidates, factor),
    1 <= times <= Int.max_value(),
    fraction < one,
    factor == times * one + fraction
  claim every weight in candidates {
    1 <= weight <= total_weight
      and grow_weight_greatly(weight, times, fraction) == scaling.scaled_weight(weight, factor)
  }
}

// Adds to each weight, and returns their new total.
pub inline fn RunStack.add_to_each(edit self, units: Int) -> Int {
  proved require 0 <= units <= total_weight
  proved require @candidates().sum() + units * @candidates().size <= total_weight + max_candidates
  claim @candidates() == (old @candidates()).map(weight => weight + units)
  claim result == @candidates().sum()
    and result == (old @candidates()).sum() + units * @candidates().size

  if @pool is not none { @release_pool() }
  proof runs.adding_to_each(@candidates(), units)

  @reweigh(weight => weight +% units)
}

// Changes each weight, and returns their new total. `change` also gets the padding, whose weights
// mean nothing, and that's the only place where it may wrap.
inline fn RunStack.reweigh(edit self, change: fn(Int) -> Int) -> Int {
  proved require @pool is none, are_weights(@candidates().map(weight => change(Int.wrap(weight))))
  claim @candidates() == (old @candidates()).map(weight => change(Int.wrap(weight)))
    and result == @candidates().sum()

  (first, last) = whole_vectors(@start, @end)
  proof runs.padding_is_ignored(@weights, @counts, first, @start, @end, last)
  total = scaling.reweigh(edit @weights[first..last], @counts[first..last], change)
  proof runs.change_runs(
    (old @weights)[first..last],
    @weights[first..last],
    @counts[first..last],
    weight => change(Int.wrap(weight)),
  )
  proof runs.padding_is_ignored(@weights, @counts, first, @start, @end, last)
  proof runs.weights_fit(@candidates())
  total
}

// Takes a unit from each of the first `count` candidates.
pub inline fn RunStack.take_back(edit self, count: Int) {
  proved require 1 <= count <= @candidates().size, every weight in @candidates() { weight >= 2 }
  claim @candidates() == lowered(old @candidates(), count)
  claim @candidates().sum() == (old @candidates()).sum() - count

  @most_taken = max(@most_taken, count)
  if @start == 0 or count >= @loose_count { @tidy() }

  end = if @pool is none { @end } else { @pool_start }
  spec before = self
  spec front = before.loose(@start, end)
  spec rest = before.candidates()[front.size..]
  prove before.candidates() == front + rest and count <= front.size
  proof runs.parts_are_weights(front, rest)
  proof lowering_the_front(front, rest, count)
  @start = lower_first(edit @weights[..end], edit @counts[..end], @start, count)
  prove @weights[end..] == before.weights[end..] and @counts[end..] == before.counts[end..]
  prove @loose(@start, end) == lowered(front, count)
  prove @candidates() == lowered(front, count) + rest
}

proof fn lowering_the_front(front: [Int], rest: [Int], count: Int) {
  require 0 <= count <= front.size
  claim lowered(front + rest, count) == lowered(front, count) + rest
  claim lowered(front + rest, count).sum() == (front + rest).sum() - count

  runs.adding_to_each(front[..count], -1)
}

// Takes a unit from each of the first `count` candidates of the runs from `start` on. That splits a
// run, so those before it move down to make a place. Returns where the runs then start.
inline fn lower_first(edit weights: [Int], edit counts: [Int], start: Size, count: Int) -> Size {
  spec candidates = one_by_one((old weights)[start..], (old counts)[start..])
  proved require 1 <= start <= counts.size == weights.size and are_runs_from(start, counts)
  proved require are_weights(candidates) and 1 <= count <= candidates.size
  claim start - 1 <= result <= start and weights.size == counts.size == (old counts).size
  claim are_runs_from(result, counts)
  claim one_by_one(weights[result..], counts[result..]) == lowered(candidates, count)

  proof runs.runs_fit(weights[start..], counts[start..])

  is_long = counts.size > 8 * block
  var left = count, at = start
  while is_long and at + block <= counts.size {
    invariant left == count - (old counts)[start..at].sum()
    invariant is_moved_down(weights, old weights, start, at, 1)
      and is_moved_down(counts, old counts, start, at, 0)

    sum = sum_of_block(counts[at..at + block])
    if left <= sum { break }
    left -= sum
    move_block_down(edit weights[at - 1..at + block], less: 1)
    move_block_down(edit counts[at - 1..at + block], less: 0)
    at += block
  }

  while left > counts[at] {
    invariant left == count - (old counts)[start..at].sum()
    invariant is_moved_down(weights, old weights, start, at, 1)
      and is_moved_down(counts, old counts, start, at, 0)

    left -= counts[at]
    (weights[at - 1], counts[at - 1]) = (weights[at] - 1, counts[at])
    at += 1
  }

  spec (lower, lower_counts) =
    ((old weights)[start..at + 1].map(weight => weight - 1), (old counts)[start..at] + [left])
  spec later = one_by_one((old weights)[at + 1..], (old counts)[at + 1..])
  prove lowered(candidates, count)
      == one_by_one(lower, lower_counts) + repeated(weights[at], counts[at] - left) + later by {
    runs.lowering_splits_a_run((old weights)[start..], (old counts)[start..], at - start, left)
  }

  (weights[at - 1], counts[at - 1]) = (weights[at] - 1, left)
  counts[at] -= left
  prove weights[start - 1..at] == lower and counts[start - 1..at] == lower_counts
  prove weights[at + 1..] == (old weights)[at + 1..] and counts[at + 1..] == (old counts)[at + 1..]
  if counts[at] > 0 {
    proof runs.split_runs(weights, counts, start - 1, at + 1, counts.size)
    return start - 1
  }

  // The last run wasn't split after all, so they move back.
  for i in reverse start..at + 1 { (weights[i], counts[i]) = (weights[i - 1], counts[i - 1]) }

  counts[start - 1] = 0
  prove weights[start..at + 1] == lower and counts[start..at + 1] == lower_counts
  prove weights[at + 1..] == (old weights)[at + 1..] and counts[at + 1..] == (old counts)[at + 1..]
  proof runs.split_runs(weights, counts, start, at + 1, counts.size)
  start
}

spec fn are_runs_from(start: Int, counts: [Int]) -> Bool {
  every at, count in counts {
    if at < start { count == 0 } else { count >= 1 }
  }
}

// Whether the numbers that were at `start..end` are a place lower and `less` smaller.
spec fn is_moved_down(numbers: [Int], before: [Int], start: Int, end: Int, less: Int) -> Bool {
  1 <= start <= end <= numbers.size == before.size and every at, number in numbers {
    number == if start - 1 <= at < end - 1 { before[at + 1] - less } else { before[at] }
  }
}

// This and the next can't wrap on a run's count or weight, and a guard would keep them scalar.
inline fn sum_of_block(counts: [Int]) -> Int {
  require counts.size == block
  proved require every count in counts { 0 <= count <= max_candidates }
  claim result == counts.sum() and result >= 0

  var sum = 0
  for k in 0..block {
    invariant sum == counts[..k].sum() and 0 <= sum <= k * max_candidates

    sum = sum +% counts[k]
  }

  sum
}

inline fn move_block_down(edit numbers: [Int], less: Int) {
  require numbers.size == block + 1
  proved require 0 <= less <= 1, every at in 1..block + 1 { numbers[at] >= 1 }
  claim is_moved_down(numbers, old numbers, 1, block + 1, less)

  for row in 0..block / lanes {
    var moved = [0; lanes]
    for k in 0..lanes { moved[k] = numbers[1 + row * lanes + k] -% less }
    for k in 0..lanes { numbers[row * lanes + k] = moved[k] }
  }
}

// Joins equal neighbors, which is what keeps the runs few, and makes room at both ends.
fn RunStack.tidy(edit self) {
  claim @candidates() == old @candidates() and 0 < @start and @end < @counts.size
  claim @pool is none or old @most_taken < @loose_count

  @release_pool()
  kept = join_equal(edit @weights[..@end], edit @counts[..@end], @start)
  spec (joined_weights, joined_counts) = (@weights[..kept], @counts[..kept])
  prove every at in @end..@counts.size { @counts[at] == 0 }

  // More room means tidying less often, but weighing more runs that could have been joined. Pooling
  // makes a tidy cost more, so it earns more room.
  is_long = kept >= least_pooled
  room = max(least_room, (kept.isqrt() * if is_long { 4 } else { 2 }).round_up(lanes))
  size = (kept + 2 * room).round_up(lanes)
  lengthen(edit @weights, size)
  lengthen(edit @counts, size)
  @weights.copy_items(0, room, kept)
  @counts.copy_items(0, room, kept)
  @counts[..room].fill(0)
  if room + kept < @end { @counts[room + kept..@end].fill(0) }
  (@start, @end) = (room, room + kept)
  prove @weights[@start..@end] == joined_weights and @counts[@start..@end] == joined_counts

  @loose_count = Int.max_value()
  if is_long { @pool_middle(2 * room) }
  @most_taken = 0
}

// A list that keeps doubling leaves its old blocks in the heap, so a long one takes over a megabyte
// at once. The pages that it doesn't touch cost nothing.
fn lengthen(edit numbers: List<Int>, size: Size) {
  proved require size <= 1 << 47
  claim numbers.size == max(size, old numbers.size) and numbers[..old numbers.size] == old numbers
  claim every at in old numbers.size..numbers.size { numbers[at] == 0 }

  if size > 8192 { numbers.reserve(max(140_000 - numbers.size, 0)) }
  numbers.grow_to(size, 0)
}

// Pools the runs that aren't likely to be split or removed soon. That leaves out the last `margin`,
// and a quarter more of the first ones than `take_back` has lately reached.
fn RunStack.pool_middle(edit self, margin: Size) {
  proved require @pool is none, margin >= 1
  claim @candidates() == old @candidates() and (@pool is none or old @most_taken < @loose_count)
  claim @start == old @start and @end == old @end and @counts == old @counts

  proof runs.padding_is_empty([], [])
  var reached = 0, count = 0
  while count <= @most_taken and reached < @size() {
    invariant 0 <= reached <= @size() and count == @loose(@start, @start + reached).size

    proof runs.next_run_fits(@weights[..@end], @counts[..@end], @start, @start + reached)
    count += @counts[@start + reached]
    reached += 1
  }

  start = (@start + reached + reached / 4 + least_room).round_up(lanes)
  end = (@end - margin).round_down(lanes)
  if end - start < least_pooled / 4 { return }

  spec before = self
  spec (front, middle) = (@loose(@start, start), @loose(start, end))
  proof {
    runs.split_runs(@weights, @counts, @start, end, @end)
    runs.split_runs(@weights, @counts, @start, start, end)
    runs.parts_are_weights(front + middle, @loose(end, @end))
    runs.parts_are_weights(front, middle)
  }

  for at in @start + reached..start {
    invariant count == @loose(@start, at).size and count > @most_taken

    proof runs.next_run_fits(@weights[..@end], @counts[..@end], @start, at)
    count += @counts[at]
  }

  pool = Pool(edit @weights[start..end], @counts[start..end])
  prove pooled_weights(pool, @weights[start..end]) == before.weights[start..end]
  prove @weights[..start] == before.weights[..start] and @weights[end..] == before.weights[end..]
  (@pool, @pool_start, @pool_end, @loose_count) = (pool, start, end, count)
}

// Gives the pooled runs their weights back, until the next `take_back` tidies.
fn RunStack.release_pool(edit self) {
  claim @pool is none and @candidates() == old @candidates() and @most_taken == old @most_taken
  claim @start == old @start and @end == old @end and @counts == old @counts

  proof runs_hold_candidates(self)
  spec (before, weights) = (self, @run_weights())
  pool = @pool.take() else return
  for at in @pool_start..@pool_end {
    invariant @weights.size == @counts.size and every i, weight in before.weights {
      @weights[i] == if @pool_start <= i < at { pool.weight(weight) else 0 } else { weight }
    }

    prove @weights[at] == before.groups()[at - @pool_start]
    @weights[at] = pool.weight_of(@weights[at])
  }

  (@pool_start, @pool_end, @loose_count) = (0, 0, 0)
  prove @weights[@start..@end] == weights
}

// Moves the runs from `start` on to the front, joining equal neighbors, and returns how many are
// left. It has no branch, since nothing could predict which will be joined.
fn join_equal(edit weights: [Int], edit counts: [Int], start: Size) -> Size {
  require weights.size == counts.size
  spec candidates = one_by_one((old weights)[start..], (old counts)[start..])
  proved require start <= counts.size and are_runs_from(start, counts) and are_weights(candidates)
  claim weights.size == counts.size == (old counts).size
    and result <= min(counts.size, max_candidates)
  claim one_by_one(weights[..result], counts[..result]) == candidates
  claim every at in 0..result { counts[at] >= 1 }

  var kept = 0, last_weight = 0, count = 0
  for at in start..weights.size {
    spec done = one_by_one((old weights)[start..at], (old counts)[start..at])

    invariant weights.size == counts.size == (old counts).size and 0 <= kept <= at - start
    invariant weights[at..] == (old weights)[at..] and counts[at..] == (old counts)[at..]
    invariant one_by_one(weights[..kept], counts[..kept]) == done
    invariant 0 <= count <= done.size and kept <= done.size <= max_candidates
    invariant if kept == 0 {
      last_weight == 0
    } else {
      last_weight == weights[kept - 1] and count == counts[kept - 1]
    }

    prove weights[at] == (old weights)[at] and counts[at] == (old counts)[at]
    proof runs.next_run_fits(old weights, old counts, start, at)
    proof if kept > 0 { runs.next_run(weights, counts, 0, kept - 1) }
    spec (earlier_weights, earlier_counts) = (weights, counts)
    is_joined = Int(weights[at] == last_weight)
    (last_weight, count) = (weights[at], (count & -is_joined) + counts[at])
    kept += 1 - is_joined
    (weights[kept - 1], counts[kept - 1]) = (last_weight, count)
    proof runs.next_run(weights, counts, 0, kept - 1)
    prove weights[..kept - 1] == earlier_weights[..kept - 1]
      and counts[..kept - 1] == earlier_counts[..kept - 1]
    prove if is_joined == 1 {
      repeated(last_weight, count)
        == repeated(last_weight, earlier_counts[kept - 1])
          + repeated(last_weight, earlier_counts[at])
    }
  }

  kept
}
