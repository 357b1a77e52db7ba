// The slow version of the sitters' beliefs, which weighs each candidate separately. It shares no
// code and no constants with the real one.

pub const whole: i128 = 20_282_409_603_651_670_423_947_251_286_016
const unit: i128 = 18_446_744_073_709_551_616  // A multiplier of 1, in fixed point.

// One candidate has a loan, which makes up the total after the last knock's rounding.
pub data Slow { weights: List<i128>, borrower: Size = 0, loan: i128 = 0 }

// The units that don't divide evenly go to the last candidates.
pub fn Slow.new(count: Size) -> Slow {
  Slow { weights: List.filled_by(count, i => (whole + i) / count) }
}

// How many candidates are below the most even split. Of two such splits, it's the lower.
pub fn Slow.median(self) -> Int {
  var best = 0, least_gap = whole, below: i128 = 0
  for i, weight in @weights {
    below += weight
    gap = (below - (whole - below)).abs()
    if gap < least_gap { (best, least_gap) = (i + 1, gap) }
  }

  best
}

pub fn Slow.update(edit self, heard_low: Bool, noise: Int) {
  median = @median()
  @weights[@borrower] -= @loan

  // Each side's candidates, going outward from the median.
  below = List.filled_by(median, i => median - 1 - i)
  above = List.filled_by(@weights.size - median, i => median + i)

  // The percent chance of hearing this knock, if the truth is on each side.
  (if_below, if_above) = if heard_low { (100 - noise, noise) } else { (noise, 100 - noise) }
  (favored, doubted) = if if_below > if_above { (below, above) } else { (above, below) }

  var evidence = i128(0)
  for i in below { evidence += @weights[i] * if_below }
  for i in above { evidence += @weights[i] * if_above }

  @multiply(doubted, @weights.sum() * min(if_below, if_above), evidence)

  // The favored share all the rest, but for a unit each to round up with.
  rest = whole - doubted.sum(i => @weights[i])
  @multiply(favored, rest - favored.size, favored.sum(i => @weights[i]))
  (@borrower, @loan) = (favored[favored.size - 1], whole - @weights.sum())
  @weights[@borrower] += @loan
}

// Multiplies by `top / bottom` in fixed point, and takes the next whole unit above each product.
fn Slow.multiply(edit self, candidates: [Int], top: i128, bottom: i128) {
  times = top / bottom
  fraction = (top % bottom).mul_div(unit, bottom, :floor) else panic("it's less than a unit")
  for i in candidates {
    // The whole product wouldn't fit, so the weight's last 52 bits are multiplied apart.
    (front, back) = (@weights[i] >> 52, @weights[i] % (1 << 52))
    @weights[i] = @weights[i] * times + ((front * fraction + ((back * fraction) >> 52)) >> 12) + 1
  }
}

pub fn Slow.convincing(self, odds: Int) -> Int? {
  @weights.find_where(weight => {
    lead = weight - (whole - weight) * odds
    lead > 0 and lead * 1_048_576 > (whole - weight) * odds
  })
}
