import random

type Bits = Int where 0 <= it <= 56

// Each pair is a run's count and weight. Pools them, scales them by each factor in turn, and checks
// every weight against plain arithmetic. It stops at a factor that would make the total too large.
fn expect_exact(take runs: List<(Int, Int)>, factors: List<Factor>) {
  var groups = runs.map(run => run.1)
  var pool = Pool(edit groups, runs.map(run => run.0))
  for factor in factors {
    for edit run in runs {
      scaled = i128(run.1) * factor / one
      run.1 = Int(min(if factor < one { max(scaled, 1) } else { scaled + 1 }, 1 << 62))
    }

    var total = i128(0)
    for (count, weight) in runs { total += i128(count) * weight }
    if total >= 1 << 62 { return }

    expect total == if factor < one { pool.shrink(factor) } else { pool.grow(factor) }
    expect groups.map(group => pool.weight_of(group)) == runs.map(run => run.1)
  }
}

test "runs of equal weight share a group" {
  var groups: List<Int> = [5, 5, 1000, 1000, 1000, 1 << 50, 1 << 50]
  pool = Pool(edit groups, [1, 2, 3, 4, (1 << 31) - 1, 6, 7])
  expect groups[0] == groups[1] and groups[2] == groups[3] and groups[5] == groups[6]
  expect groups[3] == groups[4] and pool.weight_of(groups[4]) == 1000
}

// A factor or a weight that ends in many zeros makes whole products, at the edge of rounding.
test "a pool scales any weights exactly" (
  seed: u16,
  weight_bits: Bits,
  rate_bits: Bits,
  zeros: Bits,
) {
  var rng = random.new(seed)
  runs = List.filled_by(rng.below(80), _ => {
    bits = rng.below(weight_bits + 1)
    weight = max(rng.below(1 << bits).round_down(1 << rng.below(bits + 1)), 1)
    (1 + rng.below(1 << rng.below(min(57 - bits, 40))), weight)
  })

  expect_exact(runs, List.filled_by(20, _ => {
    rate = rng.below(1 << rate_bits).round_down(1 << rng.below(zeros + 1))
    if rng.chance(0.5) { one + rate } else { one - rate }
  }))
}

test "a product that's whole, or all but whole, is rounded the right way" {
  factor = each(one - one / 16, one + one / 16) + each(-1, 0, 1)
  expect_exact(List.filled_by(64, i => (1, (1 << 40) + i * 8)), [factor])
}

test "a factor that uses all of its bits is exact" {
  factor = each(one - one / 3, one + one / 3)
  expect_exact(List.filled_by(2000, i => (1, (1 << 47) + i * 987_654_321)), [factor])
}

test "weights sink to the least weight, and come back" {
  falls = List<Factor>.filled(100, one - one / 10)
  expect_exact([(3, 256), (2, 1000), (1, 1 << 30)], falls + List.filled(100, one + one / 10))
}

test "a large change in the total is exact" {
  expect_exact([((1 << 20) + 1, (1 << 41) + 12_345)], [one + one / 11, one - one / 11])
}

test "light weights can grow heavy" {
  expect_exact(List.filled_by(70, i => (1 + i, (1 << 30) + i)), [15 * one, 16 * one, one - 1])
}

// Each candidate rounds away all but a sliver of a unit, or gains a whole one.
test "the total is exact with as many heavy candidates as there can be, and more" {
  count = few + each(-2, -1, 0, 1)
  expect_exact([(1 << 30, least_heavy), (count - (1 << 30), least_heavy)], [one / 2 - 1, one, 0])
  expect_exact([(count, least_heavy)], [0, one])
}
