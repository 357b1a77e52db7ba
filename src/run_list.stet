// A list of runs of candidates that have equal weight, laid out so that vectors can reweigh them.
import ./factor { Factor, LowBits, can_scale, scaled, scaled_weight, two_to_64 }
import ./runs { one_by_one, repeated }
import ./weights { Run }

must not panic

// How many runs are in a vector.
pub const lanes = 8

// A weight is kept as its high and low 64 bits.
type Row { highs: [Int; lanes], lows: [u64; lanes], counts: [Int; lanes] }

// The lanes after the last run are padding, with a count of 0 and a weight that means nothing.
pub type RunList { rows: List<Row>, pub readonly size: Size }
  claim @size <= lanes * @rows.size
  claim every at in 0..lanes * @rows.size {
    if at < @size { count_at(@rows, at) >= 1 } else { count_at(@rows, at) == 0 }
  }

pub spec fn RunList.weights(self) -> [Int] {
  opaque

  claim result.size == @size

  range_list(0, @size).map(at => weight_at(@rows, at))
}

pub spec fn RunList.counts(self) -> [Int] {
  opaque

  claim result.size == @size and every count in result { count >= 1 }

  range_list(0, @size).map(at => count_at(@rows, at))
}

// Each candidate's weight, from the first run to the last.
pub spec fn RunList.candidates(self) -> [Int] { one_by_one(@weights(), @counts()) }

spec fn weight_at(rows: [Row], at: Int) -> Int {
  if 0 <= at < lanes * rows.size { rows[at / lanes].weight(at % lanes) } else { 0 }
}

spec fn count_at(rows: [Row], at: Int) -> Int {
  if 0 <= at < lanes * rows.size { rows[at / lanes].counts[at % lanes] } else { 0 }
}

spec fn Row.weight(self, lane: Int) -> Int {
  require 0 <= lane < lanes

  @highs[lane] * two_to_64 + @lows[lane]
}

pub fn RunList.new() -> RunList {
  claim result.size == 0

  RunList { rows: [], size: 0 }
}

pub inline fn RunList.get(self, at: Size) -> Run {
  proved require at < @size
  claim result.count == @counts()[at] and result.weight == @weights()[at] and result.count >= 1

  (row, lane) = (@rows[at / lanes], at % lanes)
  Run { count: row.counts[lane], weight: joined(row.highs[lane], row.lows[lane]) }
}

inline fn joined(high: Int, low: u64) -> i128 {
  claim result == high * two_to_64 + low

  i128(high) * two_to_64 + low
}

inline fn halves(weight: i128) -> (Int, u64) {
  claim result.0 * two_to_64 + result.1 == weight

  (Int(weight >> 64), u64.wrap(weight))
}

pub inline fn RunList.push(edit self, run: Run) {
  proved require run.count >= 1, @size < 1 << 47
  claim @weights() == old @weights() + [run.weight] and @counts() == old @counts() + [run.count]

  if @size == lanes * @rows.size {
    @rows.push(Row { highs: [0; lanes], lows: [0; lanes], counts: [0; lanes] })
  }

  edit row = @rows[@size / lanes]
  lane = @size % lanes
  (row.highs[lane], row.lows[lane]) = halves(run.weight)
  row.counts[lane] = run.count
  @size += 1
}

pub inline fn RunList.add_to_count(edit self, at: Size, count: Int) {
  proved require at < @size and 1 <= count <= Int.max_value() - @counts()[at]
  claim @weights() == old @weights()
  claim @counts() == (old @counts()).with_item_at(at, old @counts()[at] + count)

  @rows[at / lanes].counts[at % lanes] += count
}

// Removes some or all of the last run's candidates.
pub inline fn RunList.remove_last(edit self, count: Int) {
  spec last = old @size - 1
  proved require @size >= 1 and 1 <= count <= @counts()[@size - 1]
  claim old @candidates() == @candidates() + repeated(old @weights()[last], count)
  claim last <= @size <= old @size

  spec (weights, counts) = (@weights(), @counts())
  edit left = @rows[(@size - 1) / lanes].counts[(@size - 1) % lanes]
  left -= count
  @size -= Int(left == 0)
  prove @weights() == weights[..@size]
  prove @counts() == counts.with_item_at(last, counts[last] - count)[..@size]
}

// Scales each weight, and returns the low 64 bits of what the candidates then weigh together.
pub simd fn RunList.scale(edit self, factor: Factor) -> LowBits {
  proved require every weight in @weights() { can_scale(weight, factor.value()) }
  claim @weights() == scaled(old @weights(), factor.value()) and @counts() == old @counts()
  claim result.are_of(@candidates().sum())

  used = @used_rows()
  low_bits = match factor.whole {
    0 => scale_rows(edit @rows[..used], factor, :below_one)
    1 => scale_rows(edit @rows[..used], factor, :below_two)
    else => scale_rows(edit @rows[..used], factor, :any_size)
  }

  prove every at in 0..lanes * @rows.size { count_at(@rows, at) == count_at(old @rows, at) }
  prove every at in 0..@size {
    weight_at(@rows, at) == scaled_weight(old @weights()[at], factor.value())
  }

  proof rows_add_up(@rows, used)
  proof runs_add_up(self, lanes * used)
  prove @candidates().sum() == total_up_to(@rows, lanes * used)
  prove low_bits.are_of(@rows[..used].sum(row => row.total()))
  low_bits
}

inline fn RunList.used_rows(self) -> Size {
  claim result <= @rows.size and @size <= lanes * result

  (@size + lanes - 1) / lanes
}

// Each kind of factor has a loop of its own. Only a knock that upsets a strong favorite gives one
// that's too large for vectors.
type FactorSize = below_one | below_two | any_size

spec fn FactorSize.suits(self, factor: Factor) -> Bool {
  self == :any_size or factor.whole == Int(self == :below_two)
}

inline fn scale_rows(edit rows: [Row], factor: Factor, size: FactorSize) -> LowBits {
  proved require size.suits(factor)
  claim rows.size == (old rows).size
    and every at, row in rows { row.is_scaled_from((old rows)[at], factor) }

  claim result.are_of(rows.sum(row => row.total()))

  var sums = [0; lanes]
  for at in 0..rows.size {
    invariant (sum_of(sums) - rows[..at].sum(row => row.total())) % two_to_64 == 0

    rows[at].scale(factor, size, edit sums)
  }

  var sum = 0
  for k in 0..lanes { sum = sum +% sums[k] }
  LowBits(sum)
}

inline fn Row.scale(edit self, factor: Factor, size: FactorSize, edit sums: [Int; lanes]) {
  proved require size.suits(factor)
  claim @is_scaled_from(old self, factor)
  claim (sum_of(sums) - sum_of(old sums) - @total()) % two_to_64 == 0

  var highs = @highs, lows = @lows
  for k in 0..lanes {
    (highs[k], lows[k]) = scale_lane(highs[k], lows[k], factor, size)
    sums[k] = add_product(sums[k], @counts[k], highs[k], lows[k])
  }

  (@highs, @lows) = (highs, lows)
}

inline fn scale_lane(high: Int, low: u64, by: Factor, size: FactorSize) -> (Int, u64) {
  claim if size.suits(by) and can_scale(high * two_to_64 + low, by.value()) {
    result.0 * two_to_64 + result.1 == scaled_weight(high * two_to_64 + low, by.value())
  }

  if size != :any_size {
    return factor.scale_halves(high, low, by.fraction, size == :below_two)
  }

  halves(by.scale(joined(high, low)))
}

// Only the weight's low half bears on the low 64 bits of the sum.
inline fn add_product(sum: Int, count: Int, high: Int, low: u64) -> Int {
  claim (result - sum - count * (high * two_to_64 + low)) % two_to_64 == 0

  sum +% count *% Int.wrap(low)
}

spec fn Row.is_scaled_from(self, before: Row, factor: Factor) -> Bool {
  @counts == before.counts and every k in 0..lanes {
    if can_scale(before.weight(k), factor.value()) {
      @weight(k) == scaled_weight(before.weight(k), factor.value())
    }
  }
}

spec fn Row.total(self) -> Int {
  @share(0) + @share(1) + @share(2) + @share(3) + @share(4) + @share(5) + @share(6) + @share(7)
}

spec fn Row.share(self, lane: Int) -> Int {
  require 0 <= lane < lanes

  @counts[lane] * @weight(lane)
}

spec fn sum_of(sums: [Int; lanes]) -> Int {
  sums[0] + sums[1] + sums[2] + sums[3] + sums[4] + sums[5] + sums[6] + sums[7]
}

// What the candidates in the first `end` lanes weigh together.
spec fn total_up_to(rows: [Row], end: Int) -> Int {
  decreases end

  if end <= 0 { return 0 }
  total_up_to(rows, end - 1) + count_at(rows, end - 1) * weight_at(rows, end - 1)
}

proof fn rows_add_up(rows: [Row], used: Int) {
  require 0 <= used <= rows.size
  claim rows[..used].sum(row => row.total()) == total_up_to(rows, lanes * used)
  decreases used

  if used > 0 {
    rows_add_up(rows, used - 1)
    first = lanes * (used - 1)
    prove every at in first..first + lanes {
      total_up_to(rows, at + 1) == total_up_to(rows, at) + rows[used - 1].share(at - first)
    }
  }
}

proof fn runs_add_up(list: RunList, end: Int) {
  require 0 <= end <= lanes * list.rows.size

  spec runs_end = min(end, list.size)
  claim total_up_to(list.rows, end)
    == one_by_one(list.weights()[..runs_end], list.counts()[..runs_end]).sum()

  decreases end

  if end > 0 { runs_add_up(list, end - 1) }
}

// Adds up `term` of each run's count and weight, and of the padding's.
pub inline fn RunList.sum(self, term: fn(F64, F64) -> F64) -> F64 {
  var sums = [0.0; lanes]
  for row in @rows[..@used_rows()] {
    for k in 0..lanes {
      sums[k] += term(F64(row.counts[k]), to_float(row.highs[k], row.lows[k]))
    }
  }

  ((sums[0] + sums[1]) + (sums[2] + sums[3])) + ((sums[4] + sums[5]) + (sums[6] + sums[7]))
}

inline fn to_float(high: Int, low: u64) -> F64 { F64(high).mul_add(F64(two_to_64), F64(low)) }
