// A list of runs of candidates that have equal weight, laid out so that vectors can reweigh them.
import ./factor { Factor, can_scale, one, scaled, scaled_weight }
import ./runs { one_by_one }

must not panic

// How many runs are in a vector.
pub const lanes = 8

// A weight is kept as its high and low 64 bits.
type Row { highs: [Int; lanes], lows: [u64; lanes], counts: [Int; lanes] }

// The lanes after the last run are padding, with a count of 0 and a weight that means nothing.
pub type RunList { rows: List<Row>, pub readonly size: Size }
  claim @size <= lanes * @rows.size
  claim every at in 0..lanes * @rows.size {
    if at < @size { count_at(@rows, at) >= 1 } else { count_at(@rows, at) == 0 }
  }

pub spec fn RunList.weights(self) -> [Int] {
  claim result.size == @size

  range_list(0, @size).map(at => weight_at(@rows, at))
}

pub spec fn RunList.counts(self) -> [Int] {
  claim result.size == @size

  range_list(0, @size).map(at => count_at(@rows, at))
}

// Each candidate's weight, from the first run to the last.
pub spec fn RunList.candidates(self) -> [Int] { one_by_one(@weights(), @counts()) }

spec fn weight_at(rows: [Row], at: Int) -> Int {
  if 0 <= at < lanes * rows.size { rows[at / lanes].weight(at % lanes) } else { 0 }
}

spec fn count_at(rows: [Row], at: Int) -> Int {
  if 0 <= at < lanes * rows.size { rows[at / lanes].counts[at % lanes] } else { 0 }
}

spec fn Row.weight(self, lane: Int) -> Int {
  require 0 <= lane < lanes

  @highs[lane] * one + @lows[lane]
}

pub proof fn counts_are_positive(list: RunList) {
  claim every count in list.counts() { count >= 1 }
}

pub fn RunList.new() -> RunList {
  claim result.size == 0

  RunList { rows: [], size: 0 }
}

// A run's count and weight.
pub inline fn RunList.get(self, at: Size) -> (Int, i128) {
  proved require at < @size
  claim result.0 == @counts()[at] and result.1 == @weights()[at] and result.0 >= 1

  (row, lane) = (@rows[at / lanes], at % lanes)
  (row.counts[lane], i128(row.highs[lane]) * one + row.lows[lane])
}

pub inline fn RunList.push(edit self, count: Int, weight: i128) {
  proved require count >= 1, @size < 1 << 47
  claim @weights() == old @weights() + [weight] and @counts() == old @counts() + [count]

  if @size == lanes * @rows.size {
    @rows.push(Row { highs: [0; lanes], lows: [0; lanes], counts: [0; lanes] })
  }

  @rows[@size / lanes].set_weight(@size % lanes, weight)
  @rows[@size / lanes].counts[@size % lanes] = count
  @size += 1
}

inline fn Row.set_weight(edit self, lane: Int, weight: i128) {
  require 0 <= lane < lanes
  claim @counts == old @counts
  claim every k in 0..lanes {
    @weight(k) == if k == lane { weight } else { (old self).weight(k) }
  }

  (@highs[lane], @lows[lane]) = (Int(weight >> 64), u64.wrap(weight))
}

pub inline fn RunList.add_to_count(edit self, at: Size, count: Int) {
  proved require at < @size and 1 <= count <= Int.max_value() - @counts()[at]
  claim @weights() == old @weights()
  claim @counts() == (old @counts()).with_item_at(at, old @counts()[at] + count)

  @rows[at / lanes].counts[at % lanes] += count
}

// Removes some or all of the last run's candidates.
pub inline fn RunList.remove_last(edit self, count: Int) {
  spec last = old @size - 1
  proved require @size >= 1 and 1 <= count <= @counts()[@size - 1]
  claim if count == old @counts()[last] {
    @weights() == (old @weights())[..last] and @counts() == (old @counts())[..last]
  } else {
    @weights() == old @weights()
      and @counts() == (old @counts())[..last] + [old @counts()[last] - count]
  }

  edit left = @rows[(@size - 1) / lanes].counts[(@size - 1) % lanes]
  left -= count
  @size -= Int(left == 0)
}

// Scales each weight, and returns the low 64 bits of what the candidates then weigh together.
pub simd fn RunList.scale(edit self, factor: Factor) -> Int {
  proved require every weight in @weights() { can_scale(weight, factor.value()) }
  claim @weights() == scaled(old @weights(), factor.value()) and @counts() == old @counts()
  claim (result - @candidates().sum()) % one == 0

  used = @size.ceil_div(lanes)
  if factor.whole == 0 {
    return scale_rows(edit @rows[..used], factor.fraction, is_growing: false)
  }

  if factor.whole == 1 {
    return scale_rows(edit @rows[..used], factor.fraction, is_growing: true)
  }

  // Only a knock that upsets a strong favorite makes a side grow this much.
  var sum = 0
  for at in 0..@size {
    (count, weight) = @get(at)
    grown = factor.scale(weight)
    @rows[at / lanes].set_weight(at % lanes, grown)
    sum = sum +% count *% Int.wrap(grown)
  }

  sum
}

inline fn scale_rows(edit rows: [Row], fraction: u64, is_growing: Bool) -> Int {
  var sums = [0; lanes]
  for edit row in rows {
    var highs = row.highs, lows = row.lows
    for k in 0..lanes {
      (highs[k], lows[k]) = factor.scale_halves(highs[k], lows[k], fraction, is_growing)
      sums[k] = sums[k] +% row.counts[k] *% Int.wrap(lows[k])
    }

    (row.highs, row.lows) = (highs, lows)
  }

  var sum = 0
  for k in 0..lanes { sum = sum +% sums[k] }
  sum
}

// Adds up `term` of each run's count and weight, and of the padding's.
pub inline fn RunList.sum(self, term: fn(F64, F64) -> F64) -> F64 {
  var sums = [0.0; lanes]
  for row in @rows[..@size.ceil_div(lanes)] {
    for k in 0..lanes {
      sums[k] += term(F64(row.counts[k]), to_float(row.highs[k], row.lows[k]))
    }
  }

  ((sums[0] + sums[1]) + (sums[2] + sums[3])) + ((sums[4] + sums[5]) + (sums[6] + sums[7]))
}

inline fn to_float(high: Int, low: u64) -> F64 { F64(high).mul_add(F64(one), F64(low)) }
