test "capacity has its textbook values" {
  expect capacity(0) == 1.0
  expect capacity(10).to_fixed(4) == "0.5310"
  expect capacity(11).to_fixed(3) == "0.500"
  expect capacity(25).to_fixed(4) == "0.1887"
}

test "a liar carries as much as the table that it mirrors" {
  noise = each(0..=49)
  expect capacity(100 - noise) == capacity(noise)
}

test "either knock is misheard as often as the noise says" {
  knock = each(Knock.all)
  noise = each(0, 1, 10, 49, 51, 90, 99, 100)
  var rng = random.new(1), misheard = 0
  for _ in 0..100_000 { misheard += Int(hear(knock, noise, edit rng) != knock) }

  // This allows four standard deviations, which is always less than one percent.
  error = misheard - 1000 * noise
  expect error * error <= 16 * 10 * noise * (100 - noise)
}
