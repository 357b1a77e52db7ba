// What every ghost's sitting is held under: the table's noise, and the odds that the sitters want.
import ./board
import ./channel { Noise }

// A word is accepted at better than this many to 1.
pub type Odds = Int where 1 <= it <= 1_000_000

pub data Conditions { noise: Noise, odds: Odds }

// The knocks that a letter would take at the channel's capacity.
pub fn Conditions.knocks_at_capacity(self) -> F64 {
  F64(board.bits_per_letter) / channel.capacity(@noise)
}
