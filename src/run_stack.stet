// Stores runs of candidates that have equal weight, so that vectors can reweigh them all.
import ./pool { Pool }
import ./scaling { Factor, block, factor_bits, lanes, scale, scale_down }

// The runs are at `start..end` of two lists of whole vectors. The rest has counts of 0, and is room
// to add runs at either end. Equal neighbors are only joined when that room runs out.
//
// A long stack pools its middle, which seldom changes but for its weights. In place of a weight,
// each run at `pool_start..pool_end` has its group in the pool.
pub type RunStack {
  weights: List<Int>,
  counts: List<Int>,
  start: Size,
  end: Size,
  pool: Pool? = none,
  pool_start: Size = 0,
  pool_end: Size = 0,
  loose_count: Int = Int.max_value(),  // Taking back from this many candidates needs a tidy first.
  most_taken: Int = 0,                 // The most that were taken back from since the last one.
}
  tested claim @start <= @end <= @counts.size == @weights.size and @counts.size % lanes == 0
  claim @counts.size >= 2 * least_room
  tested claim every at in 0..@counts.size { (@counts[at] != 0) == (@start <= at < @end) }
  tested claim if @pool is none { @pool_end == 0 } else { @start < @pool_start < @pool_end < @end }

const least_room = 2 * lanes

// Fewer runs than this don't repay the time that it takes to pool them.
const least_pooled = 1024

pub fn RunStack.new() -> RunStack {
  blank = List.filled(3 * least_room, 0)
  RunStack { weights: blank, counts: blank, start: least_room, end: least_room }
}

pub fn RunStack.size(self) -> Size { @end - @start }

// A run's count and weight.
pub inline fn RunStack.get(self, index: Int) -> (Int, Int) {
  at = @start + index
  if @pool is some(pool) and @pool_start <= at < @pool_end {
    return (@counts[at], pool.weight_of(@weights[at]))
  }

  (@counts[at], @weights[at])
}

// The last run's count and weight.
pub inline fn RunStack.last(self) -> (Int, Int) { (@counts[@end - 1], @weights[@end - 1]) }

// Adds up `term` of each run's count and weight, in no set order, or returns none if some are
// pooled. `term` also gets the padding, so it has to give 0 for a count of 0 and any weight.
pub inline fn RunStack.sum(self, term: fn(F64, F64) -> F64) -> F64? {
  if @pool is not none { return none }

  last = (@end + lanes - 1) & -lanes
  (weights, counts) = (@weights[..last], @counts[..last])
  var sums = [0.0; lanes], at: Size = @start & -lanes
  while at + lanes <= last {
    var weight = [0; lanes], count = [0; lanes]
    for k in 0..lanes { weight[k] = weights[at + k] }
    for k in 0..lanes { count[k] = counts[at + k] }
    for k in 0..lanes { sums[k] += term(F64(count[k]), F64(weight[k])) }
    at += lanes
  }

  ((sums[0] + sums[1]) + (sums[2] + sums[3])) + ((sums[4] + sums[5]) + (sums[6] + sums[7]))
}

pub inline fn RunStack.push(edit self, count: Int, weight: Int) {
  require count >= 1

  if @end == @counts.size { @tidy() }
  (@weights[@end], @counts[@end]) = (weight, count)
  @end += 1
}

// Removes some or all of the last run's candidates.
pub inline fn RunStack.remove_last(edit self, count: Int) {
  @counts[@end - 1] -= count
  @end -= Int(@counts[@end - 1] == 0)
  if @end == @pool_end { @tidy() }
}

// Scales each weight, but never to 0, and returns their new total.
pub inline fn RunStack.shrink(edit self, factor: Factor) -> Int {
  pooled = if edit @pool is some(pool) { pool.shrink(factor) } else { 0 }
  pooled + @reweigh(weight => max(scale_down(weight, factor), 1))
}

// Scales each weight, adds a unit to it, and returns their new total.
pub inline fn RunStack.grow(edit self, factor: Factor) -> Int {
  pooled = if edit @pool is some(pool) { pool.grow(factor) } else { 0 }
  pooled + @reweigh(weight => scale(weight, factor) +% 1)
}

// The same, for a ratio of `top` to `bottom` that's too large to be a Factor.
pub fn RunStack.grow_greatly(edit self, top: Int, bottom: Int) -> Int {
  @release_pool()
  times = top / bottom
  fraction: Factor = Int((i128(top % bottom) << factor_bits) / bottom)
  @reweigh(weight => weight *% times +% scale(weight, fraction) +% 1)
}

// Adds to each weight, and returns their new total.
pub inline fn RunStack.add_to_each(edit self, units: Int) -> Int {
  if @pool is not none { @release_pool() }
  @reweigh(weight => weight +% units)
}

// Changes each weight that isn't pooled, and returns their new total. `change` also gets the
// padding, whose weights mean nothing, and that's the only place where it may wrap.
inline fn RunStack.reweigh(edit self, change: fn(Int) -> Int) -> Int {
  var first = @start & -lanes, total = 0
  if @pool is not none {
    total = scaling.reweigh(edit @weights[first..@pool_start], @counts[first..@pool_start], change)
    first = @pool_end
  }

  last = (@end + lanes - 1) & -lanes
  total + scaling.reweigh(edit @weights[first..last], @counts[first..last], change)
}

// Takes a unit from each of the first `count` candidates. That splits a run, so those before it
// move down to make a place.
pub inline fn RunStack.take_back(edit self, count: Int) {
  @most_taken = max(@most_taken, count)
  if @start == 0 or count >= @loose_count { @tidy() }

  is_long = @end > 8 * block
  edit weights = @weights[..@end]
  edit counts = @counts[..@end]
  var left = count, at = @start
  while is_long and at + block <= counts.size {
    sum = sum_of_block(counts[at..at + block])
    if left <= sum { break }
    left -= sum
    move_block_down(edit weights[at - 1..at + block], less: 1)
    move_block_down(edit counts[at - 1..at + block], less: 0)
    at += block
  }

  while left > counts[at] {
    left -= counts[at]
    (weights[at - 1], counts[at - 1]) = (weights[at] - 1, counts[at])
    at += 1
  }

  (weights[at - 1], counts[at - 1]) = (weights[at] - 1, left)
  counts[at] -= left
  if counts[at] > 0 {
    @start -= 1
    return
  }

  // The last run wasn't split after all, so they move back.
  for i in reverse @start..=at { (weights[i], counts[i]) = (weights[i - 1], counts[i - 1]) }
  counts[@start - 1] = 0
}

// This and the next can't wrap on a run's count or weight, and a guard would keep them scalar.
inline fn sum_of_block(counts: [Int]) -> Int {
  require counts.size == block

  var sum = 0
  for k in 0..block { sum = sum +% counts[k] }
  sum
}

inline fn move_block_down(edit numbers: [Int], less: Int) {
  require numbers.size == block + 1

  for row in 0..block / lanes {
    var moved = [0; lanes]
    for k in 0..lanes { moved[k] = numbers[1 + row * lanes + k] -% less }
    for k in 0..lanes { numbers[row * lanes + k] = moved[k] }
  }
}

// Joins equal neighbors, which is what keeps the runs few, and makes room at both ends.
fn RunStack.tidy(edit self) {
  @release_pool()
  kept = join_equal(edit @weights[..@end], edit @counts[..@end], @start)

  // More room means tidying less often, but weighing more runs that could have been joined. Pooling
  // makes a tidy cost more, so it earns more room.
  is_long = kept >= least_pooled
  room = max(least_room, (kept.isqrt() * if is_long { 4 } else { 2 }).round_up(lanes))
  size = (kept + 2 * room).round_up(lanes)
  lengthen(edit @weights, size)
  lengthen(edit @counts, size)
  @weights.copy_items(0, room, kept)
  @counts.copy_items(0, room, kept)
  @counts[..room].fill(0)
  if room + kept < @end { @counts[room + kept..@end].fill(0) }
  (@start, @end) = (room, room + kept)

  @loose_count = Int.max_value()
  if is_long { @pool_middle(2 * room) }
  @most_taken = 0
}

// A list that keeps doubling leaves its old blocks in the heap, so a long one takes over a megabyte
// at once. The pages that it doesn't touch cost nothing.
fn lengthen(edit numbers: List<Int>, size: Size) {
  if size > 8192 { numbers.reserve(max(140_000 - numbers.size, 0)) }
  numbers.grow_to(size, 0)
}

// Pools the runs that aren't likely to be split or removed soon. That leaves out the last `margin`,
// and a quarter more of the first ones than `take_back` has lately reached.
fn RunStack.pool_middle(edit self, margin: Size) {
  var reached = 0, count = 0
  while count <= @most_taken and reached < @size() {
    count += @counts[@start + reached]
    reached += 1
  }

  start = (@start + reached + reached / 4 + least_room).round_up(lanes)
  end = (@end - margin).round_down(lanes)
  if end - start < least_pooled / 4 { return }

  @pool = Pool(edit @weights[start..end], @counts[start..end])
  (@pool_start, @pool_end) = (start, end)
  @loose_count = @counts[@start..start].sum()
}

// Gives the pooled runs their weights back, until the next `take_back` tidies.
fn RunStack.release_pool(edit self) {
  pool = @pool.take() else return
  for edit weight in @weights[@pool_start..@pool_end] { weight = pool.weight_of(weight) }
  (@pool_start, @pool_end, @loose_count) = (0, 0, 0)
}

// Moves the runs from `start` on to the front, joining equal neighbors, and returns how many are
// left. It has no branch, since nothing could predict which will be joined.
fn join_equal(edit weights: [Int], edit counts: [Int], start: Size) -> Size {
  require weights.size == counts.size

  var kept = 0, last_weight = 0, count = 0
  for at in start..weights.size {
    is_joined = Int(weights[at] == last_weight)
    (last_weight, count) = (weights[at], (count & -is_joined) + counts[at])
    kept += 1 - is_joined
    (weights[kept - 1], counts[kept - 1]) = (last_weight, count)
  }

  kept
}
