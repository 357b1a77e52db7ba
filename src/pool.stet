// Reweighs many runs at a fraction of the cost, for as long as none of them is split or moved.
//
// Runs of equal weight stay equal, wherever they are on a side, so each weight is kept just once,
// as a group. Light groups are kept apart from heavy ones, since each kind has its own shortcut.
import ./runs { are_counts, are_weights, one_by_one, repeated }
import ./scaling { Factor, block, can_scale, one, rescale, scale, scaled, scaled_weight }
import ./side { max_candidates }

must not panic

// A group that starts below this has room to double before it needs a high half.
const least_heavy = 1 << 31

// The heavy groups have fewer candidates than this.
const few = 1 << 31

// A light group's index, or a heavy group's with its bits flipped.
pub type Group = Int

pub type Pool { light: Groups, heavy: Groups, heavy_count: Int, heavy_total: Int }
  claim @light.counts.size % block == 0 and @heavy.counts.size % block == 0
  claim @heavy_count == @heavy.candidates().size and @heavy_count < few
  claim @heavy_total == @heavy.candidates().sum()

// Each group's weight, and how many candidates have it. Padding has a count of 0.
type Groups { weights: List<Int> = [], counts: List<Int> = [] }
  claim @weights.size == @counts.size and are_counts(@counts)

spec fn Groups.candidates(self) -> [Int] { one_by_one(@weights, @counts) }

spec fn Groups.weight(self, index: Int) -> Int? {
  if 0 <= index < @counts.size and @counts[index] > 0 { @weights[index] } else { none }
}

// The weight of each pooled candidate, in no set order.
pub spec fn Pool.candidates(self) -> [Int] { @light.candidates() + @heavy.candidates() }

// A group's weight, if the pool has that group.
pub spec fn Pool.weight(self, group: Int) -> Int? { find_weight(@light, @heavy, group) }

spec fn find_weight(light: Groups, heavy: Groups, group: Int) -> Int? {
  if group < 0 { heavy.weight(-group - 1) } else { light.weight(group) }
}

// Whether the pool has just the candidates of these runs, each in its group.
pub spec fn Pool.holds(self, groups: [Int], weights: [Int], counts: [Int]) -> Bool {
  groups.size == weights.size == counts.size
    and (every at, group in groups { @weight(group) == weights[at] })
    and is_permutation(one_by_one(weights, counts), @candidates())
}

pub spec fn Pool.is_scaled_from(self, before: Pool, factor: Int) -> Bool {
  @candidates() == scaled(before.candidates(), factor) and every group: Int {
    if before.weight(group) is some(weight) { @weight(group) == scaled_weight(weight, factor) }
  }
}

// Pools these runs, and replaces each weight with its Group.
pub fn Pool.new(edit weights: [Int], counts: [Int]) -> Pool {
  require weights.size == counts.size
  proved require are_weights(one_by_one(weights, counts)), every count in counts { count >= 1 }
  claim result.holds(weights, old weights, counts)

  proof runs.runs_are_candidates(weights, counts)
  proof sum_bounds(counts, count => count, 1, max_candidates)
  proof runs.padding_is_empty([], [])
  var light = Groups {}, heavy = Groups {}, heavy_count = 0, heavy_total = 0

  // The table holds the latest index for each hash. A collision only costs a second group for some
  // weight, and equal weights are mostly near each other, so the table can stay small.
  hash_bits = u64(weights.size).bit_width().clamp(1, 13)
  var latest = List.filled(1 << hash_bits, u32(0))
  for at in 0..weights.size {
    invariant weights.size == counts.size and weights[at..] == (old weights)[at..]
    invariant every i in 0..at { find_weight(light, heavy, weights[i]) == (old weights)[i] }
    invariant is_permutation(
      one_by_one((old weights)[..at], counts[..at]),
      light.candidates() + heavy.candidates(),
    )
    invariant heavy_count == heavy.candidates().size and heavy_count < few
    invariant heavy_total == heavy.candidates().sum()
    invariant 0 <= heavy_total <= one_by_one((old weights)[..at], counts[..at]).sum()
    invariant light.candidates().size <= one_by_one((old weights)[..at], counts[..at]).size
    invariant light.counts.size <= at and heavy.counts.size <= at

    (weight, count) = (weights[at], counts[at])
    prove weight == (old weights)[at]
    proof runs.next_run_fits(old weights, counts, 0, at)
    spec done = one_by_one((old weights)[..at], counts[..at])
    spec (light_before, heavy_before) = (light.candidates(), heavy.candidates())
    edit slot = latest[Int((u64.wrap(weight) *% 0x9e37_79b9_7f4a_7c15) >> (64 - hash_bits))]
    if weight >= least_heavy and heavy_count + count < few {
      index = heavy.add(weight, count, likely_index: slot)
      (weights[at], slot) = (~index, u32.wrap(index))
      heavy_count += count
      heavy_total += count * weight
      proof runs.repeated_sum(weight, count)
      proof adding_to_second(
        done,
        light_before,
        heavy_before,
        heavy.candidates(),
        repeated(weight, count),
      )
    } else {
      index = light.add(weight, count, likely_index: slot)
      (weights[at], slot) = (index, u32.wrap(index))
      proof adding_to_first(
        done,
        light_before,
        heavy_before,
        light.candidates(),
        repeated(weight, count),
      )
    }
  }

  light.pad()
  heavy.pad()
  Pool { light, heavy, heavy_count, heavy_total }
}

// Adds a run to the group at `likely_index` if that has its weight, and otherwise to a new one.
// Returns the group's index.
inline fn Groups.add(edit self, weight: Int, count: Int, likely_index: Size) -> Size {
  proved require count >= 1, @candidates().size + count <= max_candidates, @counts.size < 1 << 48
  claim @weight(result) == weight and @counts.size <= old @counts.size + 1
  claim every index in 0..old @counts.size {
    if (old self).weight(index) is some(was) { @weight(index) == was }
  }

  claim is_permutation(@candidates(), old @candidates() + repeated(weight, count))

  proof runs.runs_are_candidates(@weights, @counts)
  if likely_index < @weights.size and @weights[likely_index] == weight {
    proof joining_a_group(@weights, @counts, likely_index, count)
    @counts[likely_index] += count
    return likely_index
  }

  proof runs.join_runs(@weights, @counts, [weight], [count])
  proof runs.single_run(weight, count)
  @weights.push(weight)
  @counts.push(count)
  @weights.size - 1
}

fn Groups.pad(edit self) {
  proved require @counts.size <= 1 << 47
  claim @counts.size % block == 0 and @candidates() == old @candidates()
  claim every index in 0..old @counts.size { @weight(index) == (old self).weight(index) }

  @weights.grow_to(@weights.size.round_up(block), 0)
  @counts.grow_to(@weights.size, 0)
  proof runs.padding_is_ignored(@weights, @counts, 0, 0, old @counts.size, @counts.size)
}

pub inline fn Pool.weight_of(self, group: Group) -> Int {
  proved require @weight(group) is not none
  claim @weight(group) == result

  if group < 0 { @heavy.weights[~group] } else { @light.weights[group] }
}

// Adds up `term` of each group's count and weight, and of the padding's.
pub inline fn Pool.sum(self, term: fn(F64, F64) -> F64) -> F64 {
  scaling.sum_runs(@light.weights, @light.counts, term)
    + scaling.sum_runs(@heavy.weights, @heavy.counts, term)
}

// Scales each weight by a factor below 1, but never to 0, and returns their new total.
pub simd fn Pool.shrink(edit self, factor: Factor) -> Int {
  require factor < one
  proved require can_scale(@candidates(), factor)
  claim @is_scaled_from(old self, factor) and result == @candidates().sum()

  @rescale(factor, is_growing: false)
}

// Scales each weight by a factor of at least 1, adds a unit to it, and returns their new total.
pub simd fn Pool.grow(edit self, factor: Factor) -> Int {
  require factor >= one
  proved require can_scale(@candidates(), factor)
  claim @is_scaled_from(old self, factor) and result == @candidates().sum()

  @rescale(factor, is_growing: true)
}

// Each weight comes within a unit of its exact product. The heavy groups have few candidates, so
// their total comes close to the scaled total, and its low half tells the rest.
inline fn Pool.rescale(edit self, factor: Factor, is_growing: Bool) -> Int {
  proved require can_scale(@candidates(), factor), is_growing == (factor >= one)
  claim @is_scaled_from(old self, factor) and result == @candidates().sum()

  spec (light, heavy) = (@light, @heavy)
  proof scaling.parts_can_scale(light.candidates(), heavy.candidates(), factor)
  proof scaling.scaling_is_close(heavy.candidates(), factor)
  estimate = scale(@heavy_total, factor)
  low = scaling.reweigh_for_low_half(edit @heavy.weights, @heavy.counts, weight => {
    rescale(weight, factor, is_growing)
  })

  proof scaling.rescaling_is_exact(heavy.weights, @heavy.weights, heavy.counts, factor, is_growing)
  prove -few < scaled(heavy.candidates(), factor).sum() - estimate < few
  @heavy_total = estimate + i32.wrap(low -% estimate)

  light_total = scaling.rescale_runs(edit @light.weights, @light.counts, factor, is_growing)
  proof scaling.scaling_runs(light.weights, @light.weights, light.counts, factor)
  light_total + @heavy_total
}

// A pool can be scaled if its runs can, and it then holds the scaled runs.
pub proof fn pool_stands_for_runs(
  pool: Pool,
  groups: [Int],
  weights: [Int],
  counts: [Int],
  factor: Int,
) {
  require pool.holds(groups, weights, counts), can_scale(one_by_one(weights, counts), factor)
  claim can_scale(pool.candidates(), factor)
}

pub proof fn scaled_pool_holds_scaled_runs(
  before: Pool,
  after: Pool,
  groups: List<Group>,
  weights: [Int],
  counts: [Int],
  factor: Int,
) {
  require before.holds(groups, weights, counts), after.is_scaled_from(before, factor)
  claim after.holds(groups, scaled(weights, factor), counts)
  claim after.candidates().sum() == scaled(one_by_one(weights, counts), factor).sum()

  scaling.scaling_runs(weights, scaled(weights, factor), counts, factor)
}

proof fn joining_a_group(weights: [Int], counts: [Int], at: Int, count: Int) {
  require 0 <= at < weights.size, weights.size == counts.size, counts[at] >= 0, count >= 0

  spec joined = counts.with_item_at(at, counts[at] + count)
  claim is_permutation(
    one_by_one(weights, joined),
    one_by_one(weights, counts) + repeated(weights[at], count),
  )

  runs.split_runs(weights, counts, 0, at + 1, weights.size)
  runs.split_runs(weights, joined, 0, at + 1, weights.size)
  runs.next_run(weights, counts, 0, at)
  runs.next_run(weights, joined, 0, at)
  prove joined[..at] == counts[..at] and joined[at + 1..] == counts[at + 1..]
  prove repeated(weights[at], joined[at])
    == repeated(weights[at], counts[at]) + repeated(weights[at], count)
}

proof fn adding_to_first(all: [Int], first: [Int], second: [Int], grown: [Int], more: [Int]) {
  require is_permutation(all, first + second), is_permutation(grown, first + more)
  claim is_permutation(all + more, grown + second) and grown.size == first.size + more.size
}

proof fn adding_to_second(all: [Int], first: [Int], second: [Int], grown: [Int], more: [Int]) {
  require is_permutation(all, first + second), is_permutation(grown, second + more)
  claim is_permutation(all + more, first + grown)
  claim grown.size == second.size + more.size and grown.sum() == second.sum() + more.sum()
}
