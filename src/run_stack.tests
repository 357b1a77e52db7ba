import random

fn RunStack.pairs(self) -> List<(Int, Int)> { List.filled_by(@size(), at => @get(at)) }

test "tidying joins equal neighbors, and no others" {
  var stack = RunStack()
  for (count, weight) in [(5, 1), (2, 1), (1, 4), (3, 4), (1, 50), (2, 4)] {
    stack.push(count, weight)
  }

  stack.tidy()
  expect stack.pairs() == [(7, 1), (4, 4), (1, 50), (2, 4)]
  expect stack.add_to_each(0) == 7 + 16 + 50 + 8
}

test "the runs stay few if they keep coming out equal" {
  var stack = RunStack()
  stack.push(1000, 1)
  for count in 1..1000 {
    _ = stack.grow(scaling.one)
    stack.take_back(count)
    expect stack.shrink(scaling.one / 2) == 1000
    expect stack.pairs().size <= least_room + 1
  }
}

// Every run has its own weight, so there's nothing to join.
fn long_runs() -> List<(Int, Int)> { List.filled_by(1500, i => (1 + i % 3, (1 << 30) + i * 1000)) }

fn pooled_stack() -> RunStack {
  var stack = RunStack()
  for (count, weight) in long_runs() { stack.push(count, weight) }
  stack.tidy()
  expect stack.pool is not none
  stack
}

fn RunStack.each_weight(self) -> List<Int> { each_of(@pairs()) }

fn each_of(runs: [(Int, Int)]) -> List<Int> {
  runs.flat_map(((count, weight)) => List.filled(count, weight))
}

test "a pool makes no difference, whatever reaches into it" {
  var stack = pooled_stack(), model = each_of(long_runs()), rng = random.new(each(1, 2, 3))
  for _ in 0..40 {
    factor = scaling.one + rng.below(scaling.one / 8)
    count = 1 + rng.below(model.size >> rng.below(6))
    match rng.below(6) {
      0 => {
        for edit weight in model { weight = Int(i128(weight) * (factor / 2) / scaling.one) }
        expect stack.shrink(factor / 2) == model.sum()
      }
      1 => {
        for edit weight in model { weight = Int(i128(weight) * factor / scaling.one) + 1 }
        expect stack.grow(factor) == model.sum()
      }
      2 => {
        for edit weight in model { weight += 7 }
        expect stack.add_to_each(7) == model.sum()
      }
      3 => for _ in 0..min(count / 4, 200) {
        expect stack.last().1 == model.pop()
        stack.remove_last(1)
      }
      else => {
        for edit weight in model[..count] { weight -= 1 }
        stack.take_back(count)
      }
    }

    expect stack.each_weight() == model
    expect stack.sum((runs_count, weight) => runs_count * weight) == F64(model.sum())
  }
}

test "pooled weights can grow many times over" {
  var stack = pooled_stack(), model = each_of(long_runs())
  for edit weight in model { weight = weight * 100 + 1 }
  expect stack.grow_greatly(100, 1) == model.sum()

  stack = RunStack()
  for i in 0..1500 {
    stack.push(1, if i == 300 { 1 << 48 } else { 1000 + i })
  }

  stack.tidy()
  _ = stack.grow(33 * scaling.one)
  expect stack.get(300).1 == (33 << 48) + 1 and stack.get(301).1 == 33 * 1301 + 1
}
