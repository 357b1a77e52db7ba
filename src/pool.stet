// Reweighs a stretch of runs at a fraction of the cost, for as long as none of them is split or
// moved.
//
// Runs of equal weight stay equal, wherever they are in it, so each weight is kept just once,
// as a group. A pool knows its own count and weight, so that a walk can pass it in one step.
import ./factor { Factor, can_scale, one, scaled }
import ./run_list { RunList }
import ./runs { are_weights, one_by_one, repeated }
import ./side { max_candidates, total_weight }

must not panic

// How many runs a pool has. Equal weights are mostly near each other, so more would save little,
// and a walk that ends inside a pool would take longer.
pub const pool_size = 512

type Member { count: Int where it >= 1, group: Size }

// A group's count is that of all its members together.
pub type Pool {
  members: List<Member>,
  groups: RunList,
  pub readonly count: Int,
  pub readonly weight: i128,
}
  claim @members.size == pool_size
  claim every member in @members { member.group < @groups.size }
  claim is_permutation(@candidates(), @groups.candidates())
  claim @count == @candidates().size
    and @weight == @candidates().sum()
    and are_weights(@candidates())

// Each run's weight and count, in order.
pub spec fn Pool.weights(self) -> [Int] { weights_of(@members, @groups.weights()) }
pub spec fn Pool.counts(self) -> [Int] { counts_of(@members) }

pub spec fn Pool.candidates(self) -> [Int] { one_by_one(@weights(), @counts()) }

spec fn weights_of(members: [Member], weights: [Int]) -> [Int] {
  members.map(member => weights.get(member.group) else 0)
}

spec fn counts_of(members: [Member]) -> [Int] { members.map(member => member.count) }

// Pools the first runs of this list.
pub fn Pool.new(list: RunList) -> Pool {
  proved require list.size >= pool_size, are_weights(list.candidates())
  claim result.weights() == list.weights()[..pool_size]
  claim result.counts() == list.counts()[..pool_size]

  var members = List<Member>(), groups = RunList(), total_count = 0, total: i128 = 0
  members.reserve(pool_size)

  // The table holds the latest group for each hash. A collision only costs a second group.
  var latest = [u16(0); 1 << hash_bits]
  for at in 0..pool_size {
    (count, weight) = list.get(at)
    edit slot = latest[Int((u64.wrap(weight) *% 0x9e37_79b9_7f4a_7c15) >> (64 - hash_bits))]
    group = join_group(edit groups, count, weight, likely: slot)
    members.push(Member { count, group })
    slot = u16.wrap(group)
    total_count += count
    total += weight *% count
  }

  Pool { members, groups, count: total_count, weight: total }
}

const hash_bits = 12

// Adds a run to the `likely` group if that has its weight, and otherwise to a new one. Returns the
// group.
inline fn join_group(edit groups: RunList, count: Int, weight: i128, likely: Size) -> Size {
  proved require count >= 1, groups.candidates().size + count <= max_candidates
  claim result < groups.size and groups.weights()[result] == weight
  claim (old groups.weights()).is_prefix_of(groups.weights())
  claim is_permutation(groups.candidates(), old groups.candidates() + repeated(weight, count))

  if likely < groups.size and groups.get(likely).1 == weight {
    groups.add_to_count(likely, count)
    return likely
  }

  groups.push(count, weight)
  groups.size - 1
}

// A run's count and weight.
pub inline fn Pool.get(self, at: Size) -> (Int, i128) {
  proved require at < pool_size
  claim result.0 == @counts()[at] and result.1 == @weights()[at]

  (@members[at].count, @groups.get(@members[at].group).1)
}

// Goes back from the run `end` over as many whole runs as have at most `most` candidates in all.
// Returns where it stopped, and those candidates' count and weight.
pub inline fn Pool.pass_back(self, end: Size, most: Size) -> (Size, Int, i128) {
  proved require end <= pool_size

  if end == pool_size and @count <= most { return (0, @count, @weight) }

  var left = most, weight: i128 = 0
  for at in reverse 0..end {
    (count, each_weight) = @get(at)
    if count > left { return (at + 1, most - left, weight) }
    left -= count
    weight = weight +% each_weight *% u64.wrap(count)
  }

  (0, most - left, weight)
}

pub fn Pool.runs(self) -> RunList {
  claim result.weights() == @weights() and result.counts() == @counts()

  var list = RunList()
  for at in 0..pool_size {
    (count, weight) = @get(at)
    list.push(count, weight)
  }

  list
}

// Adds up `term` of each group's count and weight, and of the padding's.
pub inline fn Pool.sum(self, term: fn(F64, F64) -> F64) -> F64 { @groups.sum(term) }

pub inline fn Pool.scale(edit self, factor: Factor) {
  proved require @weight * factor.value() <= (total_weight - @count) * one
  claim @weights() == scaled(old @weights(), factor.value()) and @counts() == old @counts()

  @weight = factor.new_total(@weight, @groups.scale(factor))
}
