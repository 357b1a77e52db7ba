import random

type Step = push(u16, u64) | remove(u16) | add(u16, u16) | scale(Whole, u64)
type Whole = Int where 0 <= it <= 3

fn RunList.pairs(self) -> List<(Int, i128)> { List.filled_by(@size, at => @get(at)) }

// It stops at a factor that could make a weight too large.
test "a list of runs goes just as a list of pairs would" (steps: List<Step>, seed: u16) {
  var list = RunList(), model = List<(Int, i128)>(), rng = random.new(seed)
  for step in steps {
    match step {
      :push(count, low) => for _ in 0..1 + rng.below(lanes) {
        weight = i128(rng.below(1 << rng.below(30))) * one + low
        list.push(Int(count) + 1, weight)
        model.push((Int(count) + 1, weight))
      }
      :remove(count) => if model.pop() is some((had, weight)) {
        removed = min(Int(count) + 1, had)
        list.remove_last(removed)
        if removed < had { model.push((had - removed, weight)) }
      }
      :add(place, count) => if not model.is_empty() {
        list.add_to_count(Int(place) % model.size, Int(count) + 1)
        model[Int(place) % model.size].0 += Int(count) + 1
      }
      :scale(whole, fraction) => {
        if model.any(run => run.1 > 1 << 100) { return }
        var total = 0
        for edit run in model {
          run.1 = (run.1.mul_div(whole * one + fraction, one, :floor) else panic("it fits")) + 1
          total = total +% Int.wrap(run.0 * run.1)
        }

        expect list.scale(Factor { whole, fraction }) == total
      }
    }

    expect list.pairs() == model
    var total = 0.0
    for (count, weight) in model { total += F64(count) * F64(weight) }
    expect (list.sum((count, weight) => count * weight) - total).abs() <= total * 1e-12
  }
}
