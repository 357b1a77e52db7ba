// Reweighs many runs at a fraction of the cost, for as long as none of them is split or moved.
//
// Runs of equal weight stay equal, wherever they are on a side, so each weight is kept just once,
// as a group.
import ./factor { Factor, can_scale, one, scaled }
import ./run_list { RunList }
import ./runs { one_by_one, repeated }
import ./side { max_candidates }

must not panic

type Member { count: Int where it >= 1, group: Size }

// A group's count is that of all its members together.
pub type Pool { members: List<Member>, groups: RunList }
  claim every member in @members { member.group < @groups.size }
  claim is_permutation(@candidates(), @groups.candidates())

// Each run's weight and count, in order.
pub spec fn Pool.weights(self) -> [Int] { weights_of(@members, @groups.weights()) }
pub spec fn Pool.counts(self) -> [Int] { counts_of(@members) }

pub spec fn Pool.candidates(self) -> [Int] { one_by_one(@weights(), @counts()) }

spec fn weights_of(members: [Member], weights: [Int]) -> [Int] {
  members.map(member => weights.get(member.group) else 0)
}

spec fn counts_of(members: [Member]) -> [Int] { members.map(member => member.count) }

// Pools the first `size` of these runs.
pub fn Pool.new(list: RunList, size: Size) -> Pool {
  proved require size <= list.size, list.candidates().size <= max_candidates
  claim result.weights() == list.weights()[..size] and result.counts() == list.counts()[..size]

  var members = List<Member>(), groups = RunList()
  members.reserve(size)

  // The table holds the latest group for each hash. A collision only costs a second group for some
  // weight, and equal weights are mostly near each other, so the table can stay small.
  hash_bits = u64(size).bit_width().clamp(1, 13)
  var latest = List.filled(1 << hash_bits, u32(0))
  for at in 0..size {
    (count, weight) = list.get(at)
    edit slot = latest[Int((u64.wrap(weight) *% 0x9e37_79b9_7f4a_7c15) >> (64 - hash_bits))]
    group = join_group(edit groups, count, weight, likely: slot)
    members.push(Member { count, group })
    slot = u32.wrap(group)
  }

  Pool { members, groups }
}

// Adds a run to the `likely` group if that has its weight, and otherwise to a new one. Returns the
// group.
inline fn join_group(edit groups: RunList, count: Int, weight: i128, likely: Size) -> Size {
  proved require count >= 1, groups.candidates().size + count <= max_candidates
  claim result < groups.size and groups.weights()[result] == weight
  claim (old groups.weights()).is_prefix_of(groups.weights())
  claim is_permutation(groups.candidates(), old groups.candidates() + repeated(weight, count))

  if likely < groups.size and groups.get(likely).1 == weight {
    groups.add_to_count(likely, count)
    return likely
  }

  groups.push(count, weight)
  groups.size - 1
}

pub fn Pool.size(self) -> Size { @members.size }

// A run's count and weight.
pub inline fn Pool.get(self, at: Size) -> (Int, i128) {
  proved require at < @size()
  claim result.0 == @counts()[at] and result.1 == @weights()[at]

  (@members[at].count, @groups.get(@members[at].group).1)
}

// Adds up `term` of each group's count and weight, and of the padding's.
pub inline fn Pool.sum(self, term: fn(F64, F64) -> F64) -> F64 { @groups.sum(term) }

// Scales each weight, and returns the low 64 bits of what the candidates then weigh together.
pub simd fn Pool.scale(edit self, factor: Factor) -> Int {
  proved require every weight in @candidates() { can_scale(weight, factor.value()) }
  claim @weights() == scaled(old @weights(), factor.value()) and @counts() == old @counts()
  claim (result - @candidates().sum()) % one == 0

  @groups.scale(factor)
}
