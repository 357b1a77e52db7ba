// The slow version of the sitters' beliefs, which weighs each candidate separately. It shares no
// code and no constants with the real one.

pub const whole = 4_611_686_018_427_387_904
const unit = 72_057_594_037_927_936  // A multiplier of 1, in fixed point.

pub data Slow { weights: List<Int> }

// The units that don't divide evenly go to the last candidates.
pub fn Slow.new(count: Size) -> Slow {
  Slow { weights: List.filled_by(count, i => (whole + i) / count) }
}

// How many candidates are below the most even split. Of two such splits, it's the lower.
pub fn Slow.median(self) -> Int {
  var best = 0, least_gap = whole, below = 0
  for i, weight in @weights {
    below += weight
    gap = (below - (whole - below)).abs()
    if gap < least_gap { (best, least_gap) = (i + 1, gap) }
  }

  best
}

pub fn Slow.update(edit self, heard_low: Bool, noise: Int) {
  median = @median()

  // Each side's candidates, going outward from the median.
  below = List.filled_by(median, i => median - 1 - i)
  above = List.filled_by(@weights.size - median, i => median + i)

  // The percent chance of hearing this knock, if the truth is on each side.
  (if_below, if_above) = if heard_low { (100 - noise, noise) } else { (noise, 100 - noise) }
  (favored, doubted) = if if_below > if_above { (below, above) } else { (above, below) }

  var evidence = i128(0)
  for i in below { evidence += i128(@weights[i]) * if_below }
  for i in above { evidence += i128(@weights[i]) * if_above }

  shrinkage = i128(unit) * whole * min(if_below, if_above) / evidence
  for i in doubted { @weights[i] = max(Int(shrinkage * @weights[i] / unit), 1) }

  growth = i128(unit) * (whole - @weights.sum()) / favored.sum(i => @weights[i])
  for i in favored { @weights[i] += Int(growth * @weights[i] / unit) }

  // What's left is dealt out a unit at a time, like cards.
  left = whole - @weights.sum()
  for turn in 0..left { @weights[favored[turn % favored.size]] += 1 }
}

pub fn Slow.convincing(self, odds: Int) -> Int? {
  @weights.find_where(weight => i128(weight) * (odds + 1) > i128(whole) * odds)
}
