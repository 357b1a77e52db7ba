// Reweighs many runs at less than half the cost, for as long as none of them is split or moved.
//
// Runs of equal weight stay equal, wherever they are on a side, so each weight is kept just once,
// as a group. Most groups are held as floats, which a vector can scale exactly in five
// instructions.
import ./scaling { Factor, block, factor_bits, lanes, one, scale }

// Floats hold every whole number below twice this, and from here on they hold no fractions.
const float_limit = 1 << 52

// A group starts as a float only if its weight has room to fall and to rise.
const least_float = 1 << 8
const most_float = float_limit >> 4

// A float group's index, or an integer group's with its bits flipped.
pub type Group = Int

// Each list is padded to whole vectors or blocks, with counts of 0.
pub type Pool {
  float_weights: List<F64>,
  float_counts: List<i32>,
  int_weights: List<Int>,
  int_counts: List<Int>,

  // Scaling keeps weights in order, so the floats' bounds are scaled along with them.
  lightest: Int,
  heaviest: Int,

  // The float groups' total weight.
  float_total: Int,
}

// Pools these runs, and replaces each weight with its Group.
pub fn Pool.new(edit weights: [Int], counts: [Int]) -> Pool {
  require weights.size == counts.size

  var pool = Pool {
    float_weights: [],
    float_counts: [],
    int_weights: [],
    int_counts: [],
    lightest: least_float,
    heaviest: least_float,
    float_total: 0,
  }

  // The table holds the latest group for each hash, and starts with an empty one. A collision only
  // costs a second group for some weight, and equal weights are mostly near each other, so the
  // table can stay small.
  hash_bits = u64(weights.size).bit_width().clamp(1, 13)
  var latest = List.filled(1 << hash_bits, i32(pool.add_group(least_float, 0)))
  for at, edit weight in weights {
    edit slot = latest[Int((u64(weight) *% 0x9e37_79b9_7f4a_7c15) >> (64 - hash_bits))]
    if not pool.join(slot, weight, counts[at]) { slot = i32(pool.add_group(weight, counts[at])) }
    weight = slot
  }

  pool.pad()
  pool
}

// Adds a run to a group, if it has the same weight and there's room.
inline fn Pool.join(edit self, group: Group, weight: Int, count: Int) -> Bool {
  if @weight_of(group) != weight { return false }
  if group < 0 {
    @int_counts[~group] += count
  } else {
    @float_counts[group] = i32.of(@float_counts[group] + count) else return false
    @float_total += count * weight
  }

  true
}

inline fn Pool.add_group(edit self, weight: Int, count: Int) -> Group {
  if least_float <= weight <= most_float and i32.of(count) is some(small_count) {
    @float_weights.push(F64(weight))
    @float_counts.push(small_count)
    @heaviest = max(@heaviest, weight)
    @float_total += count * weight
    return @float_weights.size - 1
  }

  @int_weights.push(weight)
  @int_counts.push(count)
  ~(@int_weights.size - 1)
}

fn Pool.pad(edit self) {
  @float_weights.grow_to(@float_weights.size.round_up(block), F64(@lightest))
  @float_counts.grow_to(@float_weights.size, 0)
  @int_weights.grow_to(@int_weights.size.round_up(lanes), 0)
  @int_counts.grow_to(@int_weights.size, 0)
}

pub inline fn Pool.weight_of(self, group: Group) -> Int {
  if group < 0 { @int_weights[~group] } else { whole(@float_weights[group]) }
}

// Scales each weight by a factor below 1, but never to 0, and returns their new total.
pub simd fn Pool.shrink(edit self, factor: Factor) -> Int {
  require factor < one

  is_above_floor = scale(@lightest, factor) >= 1
  @reweigh(factor, is_above_floor, weight => max(scale(weight, factor), 1))
}

// Whether floats would still hold the weights after `grow`.
pub fn Pool.can_grow(self, factor: Factor) -> Bool { scale(@heaviest, factor) + 1 < float_limit }

// Scales each weight by a factor of at least 1, adds a unit to it, and returns their new total.
pub simd fn Pool.grow(edit self, factor: Factor) -> Int {
  require factor >= one, @can_grow(factor)

  @reweigh(factor, true, weight => scale(weight, factor) +% 1)
}

// If `is_linear` is true, `change` has to do to each float just what `shift_floats` would.
inline fn Pool.reweigh(edit self, factor: Factor, is_linear: Bool, change: fn(Int) -> Int) -> Int {
  rate = factor - one
  if is_linear and @can_shift(rate) {
    @float_total = match @shift_floats(rate) {
      some(shift) => @float_total + shift
      none => @change_floats(weight => weight)  // This only adds them up.
    }
  } else {
    @float_total = @change_floats(change)
  }

  (@lightest, @heaviest) = (change(@lightest), change(@heaviest))
  @float_total + scaling.reweigh(edit @int_weights, @int_counts, change)
}

// Whether a float holds the rate exactly, and no weight times the rate can be a whole number.
fn Pool.can_shift(self, rate: Int) -> Bool {
  zeros = rate.trailing_zeros()
  zeros < factor_bits and @heaviest < 1 << (factor_bits - zeros) and rate.abs() >> zeros < 1 << 53
}

// Moves each weight up or down by that fixed-point fraction of itself, rounded away from 0. Returns
// the change in their total, or none if it was too large to add up exactly.
//
// A fused multiply-add rounds just once, so adding `float_limit - 0.5` to a product that isn't
// whole gives `float_limit` plus its floor. A product under a quarter comes out too low, and is
// raised.
inline fn Pool.shift_floats(edit self, rate: Int) -> Int? {
  (fraction, sign) = (F64(rate.abs()) / F64(one), F64(rate.sign()))
  edit weights = @float_weights[..]
  counts = @float_counts[..weights.size]

  var sums = [[0.0; lanes]; block / lanes], at: Size = 0
  while at + block <= weights.size {
    for row in 0..block / lanes {
      var weight = [0.0; lanes], count = [0.0; lanes]
      for k in 0..lanes { weight[k] = weights[at + row * lanes + k] }
      for k in 0..lanes { count[k] = F64(counts[at + row * lanes + k]) }
      for k in 0..lanes {
        ceiling = weight[k].mul_add(fraction, F64(float_limit) - 0.5) - F64(float_limit - 1)
        step = if ceiling > 1.0 { ceiling } else { 1.0 }
        weight[k] = step.mul_add(sign, weight[k])
        sums[row][k] = step.mul_add(count[k], sums[row][k])
      }

      for k in 0..lanes { weights[at + row * lanes + k] = weight[k] }
    }

    at += block
  }

  // Each sum only rose, so one that ended in the range of exact floats was never rounded.
  var totals = [0; lanes], rounded: u8 = 0
  for row in 0..block / lanes {
    for k in 0..lanes {
      rounded |= if sums[row][k] >= F64(2 * float_limit) { u8(1) << k } else { 0 }
    }

    for k in 0..lanes { totals[k] = totals[k] +% whole(sums[row][k]) }
  }

  var total = 0
  for k in 0..lanes { total = total +% totals[k] }
  if rounded != 0 { none } else { total * rate.sign() }
}

// Changes the floats by way of integers, and returns their new total.
inline fn Pool.change_floats(edit self, change: fn(Int) -> Int) -> Int {
  var total = 0
  for at in 0..@float_weights.size by block {
    var weights = [0; block], counts = [0; block]
    for k in 0..block { weights[k] = whole(@float_weights[at + k]) }
    for k in 0..block { counts[k] = @float_counts[at + k] }
    total += scaling.reweigh(edit weights, counts, change)
    for k in 0..block { @float_weights[at + k] = F64(weights[k]) }
  }

  total
}

inline fn whole(number: F64) -> Int { number.to_int() else panic("the pool's floats are whole") }
