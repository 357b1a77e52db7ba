// What every ghost's sitting is held under: the table's noise, and the odds that the sitters want.
import ./channel { Noise }

// A word is accepted at better than this many to 1.
pub type Odds = Int where 1 <= it <= 1_000_000

pub data Conditions { noise: Noise, odds: Odds }
