import random
import ./factor { two_to_64 }
import ./weights { each_weight_in }

const first_run = Run { count: 1, weight: two_to_64 }

fn RunStack.runs(self) -> List<Run> { List.filled_by(@size(), at => @get(at)) }

// Some of the weights come twice, and so share a group.
fn long_runs() -> List<Run> {
  [first_run]
    + List.filled_by(1500, i => Run { count: 1 + i % 3, weight: two_to_64 + i * 2 / 3 * 1000 })
}

fn pooled_stack() -> RunStack {
  var stack = RunStack(two_to_64)
  for run in long_runs()[1..] { stack.push(run) }
  expect stack.pools.size == 2 and stack.runs() == long_runs()
  stack
}

fn RunStack.each_weight(self) -> List<i128> { each_weight_in(@runs()) }

test "a pool makes no difference, whatever reaches into it" {
  var stack = pooled_stack(), model = each_weight_in(long_runs()), rng = random.new(each(1, 2, 3))
  for _ in 0..40 {
    count = 1 + rng.below(model.size >> rng.below(6))
    match rng.below(5) {
      0 | 1 => {
        (whole, eighths) = (rng.below(2), 1 + rng.below(7))
        for edit weight in model { weight = weight * (8 * whole + eighths) / 8 + 1 }
        expect stack.scale(Factor { whole, fraction: u64(eighths) << 61 }) == LowBits(model.sum())
      }
      2 => {
        stack.set_loan(7)
        expect stack.get(0).weight == model[0] + 7
        stack.set_loan(0)
      }
      3 => for _ in 0..count / 2 {
        expect stack.last().weight == model.pop()
        stack.remove_last(1)
      }
      else => for i in 0..count / 2 {
        model.push(two_to_64 + i)
        stack.push(Run { count: 1, weight: two_to_64 + i })
      }
    }

    expect stack.each_weight() == model
    total = stack.sum((runs_count, weight) => runs_count * weight)
    expect (total / F64(model.sum()) - 1.0).abs() < 1e-12
  }
}

test "a pooled stack can be emptied down to its first candidate" {
  var stack = pooled_stack()
  for run in reverse long_runs()[1..] {
    expect stack.last() == run
    stack.remove_last(run.count)
  }

  expect stack.runs() == [first_run] and stack.last() == first_run
}

test "weights that have become equal are grouped again" {
  var stack = pooled_stack()
  for _ in 0..regroup_age { _ = stack.scale(Factor { whole: 0, fraction: 1 << 63 }) }
  expect stack.runs() == long_runs().map(run => Run { ..run, weight: 2 })
  expect stack.pools.all(pool => pool.sum((count, _) => min(count, 1.0)) == 1.0)
}

test "pooled weights can grow many times over" {
  var stack = pooled_stack(), model = each_weight_in(long_runs())
  for edit weight in model { weight = weight * 100 + 1 }
  expect stack.scale(Factor { whole: 100, fraction: 0 }) == LowBits(model.sum())
  expect stack.each_weight() == model
}
