// Reweighs a stretch of runs at a fraction of the cost, for as long as none of them is split or
// moved.
//
// Runs of equal weight stay equal, wherever they are in it, so each weight is kept just once,
// as a group. A pool knows its own count and weight, so that a walk can pass it in one step.
import ./factor { Factor, scaled }
import ./run_list { RunList }
import ./runs { are_weights, can_scale_all, one_by_one, repeated }
import ./weights { Run, max_candidates }

must not panic

// How many runs a pool has. Equal weights are mostly near each other, so more would save little,
// and a walk that ends inside a pool would take longer.
pub const pool_size = 512

type Member { count: Int where it >= 1, group: Size }

// A group's count is that of all its members together.
pub type Pool {
  members: List<Member>,
  groups: RunList,
  pub readonly count: Int,
  pub readonly weight: i128,
}
  claim @members.size == pool_size
  claim every member in @members { member.group < @groups.size }
  claim is_permutation(@candidates(), @groups.candidates())
  claim @count == @candidates().size
    and @weight == @candidates().sum()
    and are_weights(@candidates())

// Each run's weight and count, in order.
pub spec fn Pool.weights(self) -> [Int] { weights_of(@members, @groups.weights()) }
pub spec fn Pool.counts(self) -> [Int] { counts_of(@members) }

pub proof fn pool_has_runs(pool: Pool) {
  claim pool.weights().size == pool.counts().size == pool_size
  claim every count in pool.counts() { count >= 1 }
}

// The candidates in the first `end` runs.
pub spec fn Pool.outer(self, end: Int) -> [Int] { runs.up_to(end, @weights(), @counts()) }

pub spec fn Pool.candidates(self) -> [Int] { one_by_one(@weights(), @counts()) }

spec fn weights_of(members: [Member], weights: [Int]) -> [Int] {
  members.map(member => weights.get(member.group) else 0)
}

spec fn counts_of(members: [Member]) -> [Int] { members.map(member => member.count) }

// Pools the first runs of this list.
pub fn Pool.new(list: RunList) -> Pool {
  proved require list.size >= pool_size, are_weights(list.candidates())
  claim result.weights() == list.weights()[..pool_size]
  claim result.counts() == list.counts()[..pool_size]

  var members = List<Member>(), groups = RunList(), total_count = 0, total: i128 = 0
  members.reserve(pool_size)

  // The table holds the latest group for each hash. A collision only costs a second group.
  var latest = [u16(0); 1 << hash_bits]
  for at in 0..pool_size {
    spec done = one_by_one(list.weights()[..at], list.counts()[..at])

    invariant members.size == at and groups.size <= at
    invariant every i, member in members {
      member.group < groups.size
        and groups.weights()[member.group] == list.weights()[i]
        and member.count == list.counts()[i]
    }

    invariant is_permutation(done, groups.candidates())
    invariant total_count == done.size and total == done.sum()

    proof runs.next_run_fits(list.weights(), list.counts(), 0, at)
    run = list.get(at)
    spec grouped = groups.candidates()
    edit slot = latest[Int((u64.wrap(run.weight) *% 0x9e37_79b9_7f4a_7c15) >> (64 - hash_bits))]
    group = join_group(edit groups, run, likely: slot)
    proof adding_to_both(done, grouped, groups.candidates(), repeated(run.weight, run.count))
    members.push(Member { count: run.count, group })
    slot = u16.wrap(group)
    total_count += run.count
    total += run.weight *% run.count
  }

  prove weights_of(members, groups.weights()) == list.weights()[..pool_size]
  prove counts_of(members) == list.counts()[..pool_size]
  proof runs.first_runs_fit(list.weights(), list.counts(), pool_size)
  Pool { members, groups, count: total_count, weight: total }
}

const hash_bits = 12

// Adds a run to the `likely` group if that has its weight, and otherwise to a new one. Returns the
// group.
inline fn join_group(edit groups: RunList, run: Run, likely: Size) -> Size {
  proved require run.count >= 1,
    groups.size < pool_size,
    groups.candidates().size + run.count <= max_candidates
  claim result < groups.size and groups.weights()[result] == run.weight
  claim old groups.size <= groups.size <= old groups.size + 1
  claim every group, was in old groups.weights() { groups.weights()[group] == was }
  claim is_permutation(
    groups.candidates(),
    old groups.candidates() + repeated(run.weight, run.count),
  )

  proof runs.runs_are_candidates(groups.weights(), groups.counts())
  if likely < groups.size and groups.get(likely).weight == run.weight {
    proof joining_a_group(groups.weights(), groups.counts(), likely, run.count)
    groups.add_to_count(likely, run.count)
    return likely
  }

  proof runs.adding_a_run(groups.weights(), groups.counts(), run.weight, run.count)
  groups.push(run)
  groups.size - 1
}

pub inline fn Pool.get(self, at: Size) -> Run {
  proved require at < pool_size
  claim result.count == @counts()[at] and result.weight == @weights()[at] and result.count >= 1

  Run { count: @members[at].count, weight: @groups.get(@members[at].group).weight }
}

// Neighboring runs from the run `start` on, with their candidates' count and weight in all.
pub data Stretch { start: Int, count: Int, weight: i128 }

// Goes back from the run `end` over as many whole runs as have at most `most` candidates in all,
// and returns the stretch that it passed.
pub inline fn Pool.pass_back(self, end: Size, most: Size) -> Stretch {
  proved require end <= pool_size
  claim 0 <= result.start <= end and 0 <= result.count <= most
  claim result.count == @outer(end).size - @outer(result.start).size
  claim result.weight == @outer(end).sum() - @outer(result.start).sum()

  if end == pool_size and @count <= most {
    return Stretch { start: 0, count: @count, weight: @weight }
  }

  proof runs.first_runs_fit(@weights(), @counts(), end)
  var left = most, weight: i128 = 0
  for at in reverse 0..end {
    invariant 0 <= left <= most and most - left == @outer(end).size - @outer(at).size
    invariant weight == @outer(end).sum() - @outer(at).sum()

    proof runs.next_run_fits(@weights(), @counts(), 0, at)
    run = @get(at)
    if run.count > left { return Stretch { start: at + 1, count: most - left, weight } }
    left -= run.count
    weight = weight +% run.weight *% u64.wrap(run.count)
  }

  Stretch { start: 0, count: most - left, weight }
}

pub fn Pool.runs(self) -> RunList {
  claim result.weights() == @weights() and result.counts() == @counts()

  var list = RunList()
  for at in 0..pool_size { list.push(@get(at)) }

  list
}

// Adds up `term` of each group's count and weight, and of the padding's.
pub inline fn Pool.sum(self, term: fn(F64, F64) -> F64) -> F64 { @groups.sum(term) }

pub inline fn Pool.scale(edit self, factor: Factor) {
  proved require can_scale_all(@candidates(), factor.value())
  claim @candidates() == scaled(old @candidates(), factor.value())

  spec before = self
  proof runs.scaling_fits(@candidates(), factor.value())
  proof runs.runs_can_scale(@groups.weights(), @groups.counts(), factor.value())
  proof runs.scaling_runs(@groups.weights(), @groups.counts(), factor.value())
  proof runs.scaling_runs(@weights(), @counts(), factor.value())
  proof scaling_both(@candidates(), @groups.candidates(), factor.value())
  low_bits = @groups.scale(factor)
  prove weights_of(@members, @groups.weights()) == scaled(before.weights(), factor.value())
  @weight = factor.new_total(@weight, low_bits)
}

proof fn joining_a_group(weights: [Int], counts: [Int], at: Int, count: Int) {
  require 0 <= at < weights.size, weights.size == counts.size, counts[at] >= 0, count >= 0

  spec joined = counts.with_item_at(at, counts[at] + count)
  claim is_permutation(
    one_by_one(weights, joined),
    one_by_one(weights, counts) + repeated(weights[at], count),
  )

  runs.split_runs(weights, counts, 0, at + 1, weights.size)
  runs.split_runs(weights, joined, 0, at + 1, weights.size)
  runs.next_run(weights, counts, 0, at)
  runs.next_run(weights, joined, 0, at)
  prove joined[..at] == counts[..at] and joined[at + 1..] == counts[at + 1..]
  prove repeated(weights[at], joined[at])
    == repeated(weights[at], counts[at]) + repeated(weights[at], count)
}

proof fn adding_to_both(all: [Int], grouped: [Int], grown: [Int], more: [Int]) {
  require is_permutation(all, grouped), is_permutation(grown, grouped + more)
  claim is_permutation(all + more, grown)
}

proof fn scaling_both(all: [Int], grouped: [Int], factor: Int) {
  require is_permutation(all, grouped)
  claim is_permutation(scaled(all, factor), scaled(grouped, factor))
  claim scaled(all, factor).sum() == scaled(grouped, factor).sum()
}
