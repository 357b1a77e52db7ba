type Bits = Int where 0 <= it <= 110

// A number of up to this many bits.
fn wide(high: u64, low: u64, bits: Bits) -> i128 {
  ((i128(high >> 18) << 64) + low) >> (110 - bits)
}

test "a ratio is rounded down to 64 binary places" (
  top: (u64, u64, Bits),
  bottom: (u64, u64, Bits),
) {
  divisor = wide(bottom.0, bottom.1, bottom.2) + 1
  dividend = each(wide(top.0, top.1, top.2), divisor - 1, divisor, 2 * divisor - 1, 2 * divisor)
  factor = ratio(dividend, divisor)
  expect factor.whole == dividend / divisor
  expect (dividend % divisor).mul_div(factor_one, divisor, :floor) == i128(factor.fraction)
}

test "a scaled weight is the next unit above its product" (
  high: u64,
  low: u64,
  bits: Bits,
  drawn: u64,
) {
  weight = each(wide(high, low, bits), (i128(1) << bits) - 1, i128(1) << bits)
  fraction = each(drawn, ~drawn, 1 << 63)
  whole = each(0, 1, 99)
  product = weight.mul_div(whole * factor_one + fraction, factor_one, :floor) else panic("it fits")
  expect Factor { whole, fraction }.scale(weight) == product + 1
  if whole < 2 {
    halves = scale_halves(Int(weight >> 64), u64.wrap(weight), fraction, is_growing: whole == 1)
    expect halves.0 * two_to_64 + halves.1 == product + 1
  }
}

test "the low bits of two totals tell how far apart they are" (
  high: u64,
  low: u64,
  bits: Bits,
  gap: Int,
) {
  total = wide(high, low, bits)
  expect LowBits(total + gap).minus(LowBits(total)) == gap
  expect LowBits(total).plus(LowBits(gap)) == LowBits(total + gap)
}
