// How much a bit has to be repeated, for a whole word to beat the odds.
import big
import ./beliefs { Odds }
import ./chance { Chance }
import ./channel { Noise }

// The fewest knocks for each bit, of an odd number, that beat the odds by a majority.
pub fn least_knocks(noise: Noise, bits: Size, odds: Odds) -> Int {
  var vote = Vote(noise)
  while not vote.right.beats(bits, odds) { vote.add_two_knocks() }
  2 * vote.spare + 1
}

// A majority of 2 * `spare` + 1 knocks. `right` is the chance that at most `spare` are misheard,
// and `narrow` is the chance that just that many are.
type Vote { noise: Noise, spare: Int, right: Chance, narrow: Chance }

fn Vote.new(noise: Noise) -> Vote {
  heard_well = Chance.percent(100 - noise)
  Vote { noise, spare: 0, right: heard_well, narrow: heard_well }
}

// Two more knocks can only overturn a vote that was won or lost by one. They rescue more than they
// spoil.
fn Vote.add_two_knocks(edit self) {
  (wrong, right) = (@noise, 100 - @noise)
  self = Vote {
    noise: @noise,
    spare: @spare + 1,
    right: @right.plus(@narrow.times(wrong * (right - wrong), 10_000)),
    narrow: @narrow.times(wrong * right * (4 * @spare + 6), 10_000 * (@spare + 2)),
  }
}

// The least lead of one side over the other, for each bit, that beats the odds.
pub fn least_lead(noise: Noise, bits: Size, odds: Odds) -> Int {
  var lead = 1
  while not right_by_lead(noise, lead).beats(bits, odds) { lead += 1 }
  lead
}

fn right_by_lead(noise: Noise, lead: Size) -> Chance {
  right = big.Integer.from_int(100 - noise).pow(lead)
  Chance.of(right, right.add(big.Integer.from_int(noise).pow(lead)))
}
