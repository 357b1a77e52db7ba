// Works out N and D: the knocks or the lead that each bit needs, for a whole word to beat the odds.
import big
import ./chance { Chance, beats_odds }
import ./channel { ErrorRate, Noise }
import ./conditions { Odds }
import ./majority { at_most, exactly, outcomes }

// A bit is right if fewer than half of its knocks are misheard, or with a liar, if more are.
pub spec fn majority_beats(knocks: Int, noise: Int, bits: Int, odds: Int) -> Bool {
  mostly_true = at_most(noise, knocks, (knocks - 1) / 2)
  right = if noise < 50 { mostly_true } else { outcomes(knocks) - mostly_true }
  beats_odds(right, outcomes(knocks), bits, odds)
}

pub spec fn is_least_knocks(knocks: Int, noise: Int, bits: Int, odds: Int) -> Bool {
  knocks >= 1
    and knocks % 2 == 1
    and majority_beats(knocks, noise, bits, odds)
    and every fewer in 1..knocks {
      if fewer % 2 == 1 { not majority_beats(fewer, noise, bits, odds) }
    }
}

// The side that wasn't meant leads with the chance p^D / (p^D + (1 - p)^D), for noise p and a lead
// of D. That makes the bit wrong, or with a liar, right.
pub spec fn lead_beats(lead: Int, noise: Int, bits: Int, odds: Int) -> Bool {
  all = noise.power(lead) + (100 - noise).power(lead)
  beats_odds(if noise < 50 { all - noise.power(lead) } else { noise.power(lead) }, all, bits, odds)
}

pub spec fn is_least_lead(lead: Int, noise: Int, bits: Int, odds: Int) -> Bool {
  lead >= 1
    and lead_beats(lead, noise, bits, odds)
    and every less in 1..lead { not lead_beats(less, noise, bits, odds) }
}

// The fewest knocks for each bit, of an odd number, that beat the odds by a majority.
pub fn least_knocks(noise: Noise, bits: Size, odds: Odds) -> Int {
  claim is_least_knocks(result, noise, bits, odds)

  var vote = Vote(channel.error_rate(noise))
  while not vote.beats(bits, odds) {
    proof error_rate_decides(noise, vote.spare, bits, odds)
    vote.add_two_knocks()
  }

  proof error_rate_decides(noise, vote.spare, bits, odds)
  2 * vote.spare + 1
}

proof fn error_rate_decides(noise: Noise, spare: Size, bits: Size, odds: Odds) {
  spec knocks = 2 * spare + 1
  claim majority_beats(knocks, noise, bits, odds)
    == majority_beats(knocks, channel.error_rate(noise), bits, odds)

  majority.mirrored(noise, knocks, spare)
}

// A majority of 2 * `spare` + 1 knocks. `right` is the chance that at most `spare` mislead,
// and `narrow` is the chance that just that many do.
type Vote { errors: ErrorRate, spare: Size, right: Chance, narrow: Chance }
  claim @right.holds(at_most(@errors, 2 * @spare + 1, @spare), outcomes(2 * @spare + 1))
  claim @narrow.holds(exactly(@errors, 2 * @spare + 1, @spare), outcomes(2 * @spare + 1))

fn Vote.new(errors: ErrorRate) -> Vote {
  claim result.errors == errors and result.spare == 0

  heard_well = Chance.percent(100 - errors)
  Vote { errors, spare: 0, right: heard_well, narrow: heard_well }
}

fn Vote.beats(self, bits: Size, odds: Odds) -> Bool {
  spec knocks = 2 * @spare + 1
  claim result == majority_beats(knocks, @errors, bits, odds)

  proof chance.bounds_decide(@right, at_most(@errors, knocks, @spare), outcomes(knocks), bits, odds)
  @right.beats(bits, odds)
}

// Two more knocks can only overturn a vote that was won or lost by one. They rescue more than they
// spoil.
fn Vote.add_two_knocks(edit self) {
  claim @errors == old @errors and @spare == old @spare + 1

  gain_factor = @errors * (100 - 2 * @errors)
  narrow_factor = @errors * (100 - @errors) * (4 * @spare + 6)
  gain = @narrow.times(gain_factor, 10_000)
  narrow = @narrow.times(narrow_factor, 10_000 * (@spare + 2))
  proof {
    spec knocks = 2 * @spare + 1
    spec (part, whole) = (exactly(@errors, knocks, @spare), outcomes(knocks))
    spec next = exactly(@errors, knocks + 2, @spare + 1)
    majority.two_more_knocks(@errors, @spare)
    chance.times_holds(
      @narrow,
      gain_factor,
      10_000,
      gain,
      part,
      whole,
      gain_factor * part,
      10_000 * whole,
    )
    chance.times_holds(
      @narrow,
      narrow_factor,
      10_000 * (@spare + 2),
      narrow,
      part,
      whole,
      next,
      10_000 * whole,
    )
  }

  self = Vote { errors: @errors, spare: @spare + 1, right: @right.plus(gain), narrow }
}

// The least lead of one side over the other, for each bit, that beats the odds.
pub fn least_lead(noise: Noise, bits: Size, odds: Odds) -> Int {
  claim is_least_lead(result, noise, bits, odds)

  var lead = 1
  while not is_lead_enough(lead, noise, bits, odds) { lead += 1 }

  lead
}

fn is_lead_enough(lead: Size, noise: Noise, bits: Size, odds: Odds) -> Bool {
  claim result == lead_beats(lead, noise, bits, odds)

  errors = channel.error_rate(noise)
  right = right_by_lead(errors, lead)
  proof chance.bounds_decide(
    right,
    (100 - errors).power(lead),
    errors.power(lead) + (100 - errors).power(lead),
    bits,
    odds,
  )
  right.beats(bits, odds)
}

fn right_by_lead(errors: ErrorRate, lead: Size) -> Chance {
  claim result.holds((100 - errors).power(lead), errors.power(lead) + (100 - errors).power(lead))

  proof { chance.powers_agree(errors, lead) }

  right = big.Integer.from_int(100 - errors).pow(lead)
  Chance.of(right, right.add(big.Integer.from_int(errors).pow(lead)))
}
