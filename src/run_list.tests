import random
import ./factor { factor_one }

type Step = push(u16, u64) | remove(u16) | add(u16, u16) | scale(Whole, u64)
type Whole = Int where 0 <= it <= 3

// It stops at a factor that could make a weight too large.
test "a list of runs goes just as a plain list would" (steps: List<Step>, seed: u16) {
  var list = RunList(), model = List<Run>(), rng = random.new(seed)
  for step in steps {
    match step {
      :push(count, low) => for _ in 0..1 + rng.below(lanes) {
        weight = i128(rng.below(1 << rng.below(30))) * two_to_64 + low
        run = Run { count: Int(count) + 1, weight }
        list.push(run)
        model.push(run)
      }
      :remove(count) => if model.pop() is some(last) {
        removed = min(Int(count) + 1, last.count)
        list.remove_last(removed)
        if removed < last.count { model.push(Run { ..last, count: last.count - removed }) }
      }
      :add(place, count) => if not model.is_empty() {
        list.add_to_count(Int(place) % model.size, Int(count) + 1)
        model[Int(place) % model.size].count += Int(count) + 1
      }
      :scale(whole, fraction) => {
        if model.any(run => run.weight > 1 << 100) { return }
        var total = 0
        for edit run in model {
          run.weight = (run.weight.mul_div(whole * factor_one + fraction, factor_one, :floor)
              else panic("it fits"))
            + 1
          total = total +% Int.wrap(run.count * run.weight)
        }

        expect list.scale(Factor { whole, fraction }) == LowBits(total)
      }
    }

    expect List.filled_by(list.size, at => list.get(at)) == model
    var total = 0.0
    for run in model { total += F64(run.count) * F64(run.weight) }
    expect (list.sum((count, weight) => count * weight) - total).abs() <= total * 1e-12
  }
}
