// Reweighs many runs at a fraction of the cost, for as long as none of them is split or moved.
//
// Runs of equal weight stay equal, wherever they are on a side, so each weight is kept just once,
// as a group. Light groups are kept apart from heavy ones, since each kind has its own shortcut.
import ./scaling { Factor, block, one, scale, scale_down }

// A group that starts below this has room to double before it needs a high half.
const least_heavy = 1 << 31

// The heavy groups have fewer candidates than this.
const few = 1 << 31

// A light group's index, or a heavy group's with its bits flipped.
pub type Group = Int

pub type Pool { light: Groups, heavy: Groups, heavy_count: Int, heavy_total: Int }

// Each group's weight, and how many candidates have it. Padding has a count of 0.
type Groups { weights: List<Int> = [], counts: List<Int> = [] }

// Pools these runs, and replaces each weight with its Group.
pub fn Pool.new(edit weights: [Int], counts: [Int]) -> Pool {
  require weights.size == counts.size

  var light = Groups {}, heavy = Groups {}, heavy_count = 0, heavy_total = 0

  // The table holds the latest index for each hash. A collision only costs a second group for some
  // weight, and equal weights are mostly near each other, so the table can stay small.
  hash_bits = u64(weights.size).bit_width().clamp(1, 13)
  var latest = List.filled(1 << hash_bits, u32(0))
  for at in 0..weights.size {
    (weight, count) = (weights[at], counts[at])
    edit slot = latest[Int((u64.wrap(weight) *% 0x9e37_79b9_7f4a_7c15) >> (64 - hash_bits))]
    if weight >= least_heavy and heavy_count + count < few {
      index = heavy.add(weight, count, likely_index: slot)
      (weights[at], slot) = (~index, u32.wrap(index))
      heavy_count += count
      heavy_total += count * weight
    } else {
      index = light.add(weight, count, likely_index: slot)
      (weights[at], slot) = (index, u32.wrap(index))
    }
  }

  light.pad()
  heavy.pad()
  Pool { light, heavy, heavy_count, heavy_total }
}

// Adds a run to the group at `likely_index` if that has its weight, and otherwise to a new one.
// Returns the group's index.
inline fn Groups.add(edit self, weight: Int, count: Int, likely_index: Size) -> Size {
  if likely_index < @weights.size and @weights[likely_index] == weight {
    @counts[likely_index] += count
    return likely_index
  }

  @weights.push(weight)
  @counts.push(count)
  @weights.size - 1
}

fn Groups.pad(edit self) {
  @weights.grow_to(@weights.size.round_up(block), 0)
  @counts.grow_to(@weights.size, 0)
}

pub inline fn Pool.weight_of(self, group: Group) -> Int {
  if group < 0 { @heavy.weights[~group] } else { @light.weights[group] }
}

// Scales each weight by a factor below 1, but never to 0, and returns their new total.
pub simd fn Pool.shrink(edit self, factor: Factor) -> Int {
  require factor < one

  @reweigh(factor, weight => max(scale_down(weight, factor), 1))
}

// Scales each weight by a factor of at least 1, adds a unit to it, and returns their new total.
pub simd fn Pool.grow(edit self, factor: Factor) -> Int {
  require factor >= one

  @reweigh(factor, weight => scale(weight, factor) +% 1)
}

// `change` has to come within a unit of scaling by the factor. The heavy groups have few
// candidates, so their total then comes close to the scaled total, and its low half tells the rest.
inline fn Pool.reweigh(edit self, factor: Factor, change: fn(Int) -> Int) -> Int {
  estimate = scale(@heavy_total, factor)
  low = scaling.reweigh_for_low_half(edit @heavy.weights, @heavy.counts, change)
  @heavy_total = estimate + i32.wrap(low -% estimate)
  @heavy_total + scaling.reweigh(edit @light.weights, @light.counts, change)
}
