// The limits on weights, and the run, which every layer of their storage shares.

// Weights are fixed-point probabilities, in which this stands for 1.
pub const total_weight: i128 = 1 << weight_bits
pub const weight_bits = 104

// This leaves 64 bits between a candidate's first weight and the least that it can have.
pub const max_candidates = 1 << 40

// Rounding leaves the weights a little short of the total. The shortfall is a loan to the favored
// side's furthest candidate, until the next knock. It comes to at most this many units.
pub const max_loan = 1 << 41

// `count` neighboring candidates, each of which has this weight.
pub data Run { count: Int, weight: i128 }
