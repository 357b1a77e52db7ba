// Stores runs of candidates that have equal weight, so that vectors can reweigh them all.
import hint
import ./scaling { Factor, factor_bits, lanes, scale }

// The runs are at `start..end` of two lists of whole vectors. The rest has counts of 0, and is room
// to add runs at either end. Equal neighbors are only joined when that room runs out.
pub type RunStack { weights: List<Int>, counts: List<Int>, start: Size, end: Size }
  tested claim @start <= @end <= @counts.size == @weights.size and @counts.size % lanes == 0
  tested claim @counts.size >= 2 * least_room
  tested claim every at in 0..@counts.size { (@counts[at] != 0) == (@start <= at < @end) }

const least_room = 2 * lanes

pub fn RunStack.new() -> RunStack {
  blank = List.filled(3 * least_room, 0)
  RunStack { weights: blank, counts: blank, start: least_room, end: least_room }
}

pub fn RunStack.size(self) -> Size { @end - @start }

// A run's count and weight.
pub inline fn RunStack.get(self, index: Int) -> (Int, Int) {
  (@counts[@start + index], @weights[@start + index])
}

// The last run's count and weight.
pub inline fn RunStack.last(self) -> (Int, Int) { (@counts[@end - 1], @weights[@end - 1]) }

pub inline fn RunStack.push(edit self, count: Int, weight: Int) {
  require count >= 1

  if @end == @counts.size { @tidy() }
  (@weights[@end], @counts[@end]) = (weight, count)
  @end += 1
}

// Removes some or all of the last run's candidates.
pub inline fn RunStack.remove_last(edit self, count: Int) {
  @counts[@end - 1] -= count
  @end -= Int(@counts[@end - 1] == 0)
}

// Scales each weight, but never to 0, and returns their new total.
pub inline fn RunStack.shrink(edit self, factor: Factor) -> Int {
  @reweigh(weight => max(scale(weight, factor), 1))
}

// Scales each weight, adds a unit to it, and returns their new total.
pub inline fn RunStack.grow(edit self, factor: Factor) -> Int {
  @reweigh(weight => scale(weight, factor) +% 1)
}

// The same, for a ratio of `top` to `bottom` that's too large to be a Factor.
pub fn RunStack.grow_greatly(edit self, top: Int, bottom: Int) -> Int {
  hint.no_inline()
  times = top / bottom
  fraction: Factor = Int((i128(top % bottom) << factor_bits) / bottom)
  @reweigh(weight => weight *% times +% scale(weight, fraction) +% 1)
}

// Adds to each weight, and returns their new total.
pub inline fn RunStack.add_to_each(edit self, units: Int) -> Int {
  @reweigh(weight => weight +% units)
}

// Changes every weight, and returns their new total. `change` also gets the padding, whose weights
// mean nothing, and that's the only place where it may wrap.
inline fn RunStack.reweigh(edit self, change: fn(Int) -> Int) -> Int {
  (first, last) = (@start & -lanes, (@end + lanes - 1) & -lanes)
  scaling.reweigh(edit @weights[first..last], @counts[first..last], change)
}

// Takes a unit from each of the first `count` candidates. That splits a run, so those before it
// move down to make a place.
pub inline fn RunStack.take_back(edit self, count: Int) {
  if @start == 0 { @tidy() }

  edit weights = @weights[..@end]
  edit counts = @counts[..@end]
  var left = count, at = @start
  while left > counts[at] {
    left -= counts[at]
    (weights[at - 1], counts[at - 1]) = (weights[at] - 1, counts[at])
    at += 1
  }

  (weights[at - 1], counts[at - 1]) = (weights[at] - 1, left)
  counts[at] -= left
  if counts[at] > 0 {
    @start -= 1
    return
  }

  // The last run wasn't split after all, so they move back.
  for i in reverse @start..=at { (weights[i], counts[i]) = (weights[i - 1], counts[i - 1]) }
  counts[@start - 1] = 0
}

// Joins equal neighbors, which is what keeps the runs few, and makes room at both ends.
fn RunStack.tidy(edit self) {
  hint.no_inline()
  kept = join_equal(edit @weights[..@end], edit @counts[..@end], @start)

  // More room means tidying less often, but weighing more runs that could have been joined.
  room = max(least_room, (2 * kept.isqrt()).round_up(lanes))
  size = (kept + 2 * room).round_up(lanes)
  @weights.grow_to(size, 0)
  @counts.grow_to(size, 0)
  @weights.copy_items(0, room, kept)
  @counts.copy_items(0, room, kept)
  @counts[..room].fill(0)
  if room + kept < @end { @counts[room + kept..@end].fill(0) }
  (@start, @end) = (room, room + kept)
}

// Moves the runs from `start` on to the front, joining equal neighbors, and returns how many are
// left. It has no branch, since nothing could predict which will be joined.
fn join_equal(edit weights: [Int], edit counts: [Int], start: Size) -> Size {
  require weights.size == counts.size

  var kept = 0, last_weight = 0, count = 0
  for at in start..weights.size {
    is_joined = Int(weights[at] == last_weight)
    (last_weight, count) = (weights[at], (count & -is_joined) + counts[at])
    kept += 1 - is_joined
    (weights[kept - 1], counts[kept - 1]) = (last_weight, count)
  }

  kept
}
