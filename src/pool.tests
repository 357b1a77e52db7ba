import random
import ./factor { factor_one, two_to_64 }
import ./weights { runs_of }

type Bits = Int where 0 <= it <= 63
type WeightBits = Int where 0 <= it <= 96

// Fills a pool's worth with runs of the least weight.
fn filled_out(runs: [Run]) -> List<Run> {
  List.filled_by(pool_size, at => runs.get(at) else Run { count: 1, weight: 1 })
}

fn pool_of(runs: [Run]) -> Pool {
  var list = RunList()
  for run in filled_out(runs) { list.push(run) }
  Pool(list)
}

// Pools the runs, scales them by each factor in turn, and checks every weight against plain
// arithmetic. It stops at a factor that would make the total too large.
fn expect_exact(given: List<Run>, factors: List<i128>) {
  var pool = pool_of(given), runs = filled_out(given)
  for factor in factors {
    var total = i128(0)
    for edit run in runs {
      run.weight = (run.weight.mul_div(factor, factor_one, :floor) else panic("it fits")) + 1
      total += run.count * run.weight
    }

    if total > weights.total_weight { return }

    pool.scale(Factor { whole: factor / factor_one, fraction: u64(factor % factor_one) })
    expect pool.weight == total and List.filled_by(pool_size, at => pool.get(at)) == runs
  }
}

test "runs of equal weight share a group" {
  runs = runs_of([
    (1, 5),
    (2, 5),
    (3, 1000),
    (4, 1000),
    (1 << 31, 1000),
    (6, two_to_64 + 5),
    (7, two_to_64 + 5),
  ])
  pool = pool_of(runs)
  expect pool.members[..7].map(member => member.group) == [0, 0, 1, 1, 1, 2, 2]
  expect pool.groups.get(1) == Run { count: (1 << 31) + 7, weight: 1000 }
}

// A factor or a weight that ends in many zeros makes whole products, at the edge of rounding.
test "a pool scales any weights exactly" (
  seed: u16,
  weight_bits: WeightBits,
  rate_bits: Bits,
  zeros: Bits,
) {
  var rng = random.new(seed)
  runs = List.filled_by(rng.below(80), _ => {
    bits = rng.below(weight_bits + 1)
    drawn = (i128(rng.below(1 << 32)) * two_to_64 + rng.next()) >> (96 - bits)
    weight = max(drawn - drawn % (i128(1) << rng.below(bits + 1)), 1)
    Run { count: 1 + rng.below(1 << rng.below(min(97 - bits, 33))), weight }
  })

  expect_exact(runs, List.filled_by(20, _ => {
    rate = (rng.next() >> (63 - rate_bits)).round_down(u64(1) << rng.below(zeros + 1))
    if rng.chance(0.5) { factor_one + rate } else { factor_one - rate }
  }))
}

test "a product that's whole, or all but whole, is rounded the right way" {
  factor = each(factor_one - factor_one / 16, factor_one + factor_one / 16) + each(-1, 0, 1)
  least = i128(1) << each(40, 80)
  expect_exact(List.filled_by(64, i => Run { count: 1, weight: least + i * 8 }), [factor])
}

test "a factor that uses all of its bits is exact" {
  factor = each(factor_one - factor_one / 3, factor_one + factor_one / 3)
  runs = List.filled_by(pool_size, i => Run {
    count: 1,
    weight: (two_to_64 << 25) + i * (two_to_64 / 7),
  })

  expect_exact(runs, [factor])
}

test "weights sink as far as they can, and come back" {
  falls = List<i128>.filled(100, factor_one - factor_one / 10)
  runs = runs_of([(3, 256), (2, 1000), (1, 1 << 30)])
  expect_exact(runs, falls + List.filled(100, factor_one + factor_one / 10))
}

test "a large change in the total is exact" {
  run = Run { count: (1 << 20) + 1, weight: (two_to_64 << 19) + 12_345 }
  expect_exact([run], [factor_one + factor_one / 11, factor_one - factor_one / 11])
}

test "light weights can grow heavy" {
  runs = List.filled_by(70, i => Run { count: 1 + i, weight: two_to_64 / 4 + i })
  expect_exact(runs, [15 * factor_one, 16 * factor_one, factor_one - 1])
}

// Each candidate gains a sliver of a unit, or a whole one.
test "the total is exact with as many candidates as there can be" {
  most = max_candidates - pool_size
  weight = two_to_64 / 2
  runs = runs_of([(1 << 30, weight), (most - (1 << 30), weight)])
  expect_exact(runs, [factor_one / 2 - 1, factor_one, 0])
  expect_exact([Run { count: most, weight }], [0, factor_one])
}

test "a walk back passes just the whole runs that fit" (most: u16) {
  runs = List.filled_by(pool_size, i => Run { count: 1 + i % 100, weight: two_to_64 + i / 2 })
  end = each(0, 1, 300, pool_size)
  Stretch { start, count, weight } = pool_of(runs).pass_back(end, most)
  expect count == runs[start..end].sum(run => run.count) and count <= most
  expect weight == runs[start..end].sum(run => run.count * run.weight)
  expect start == 0 or count + runs[start - 1].count > most
}
