import ./units { DeltaV, ExhaustSpeed }

// These were worked out to 60 digits, and rounded up.
expect cost(1_000_000_000, share_burned(100_000, 2000)) == 48_770_576
expect cost(1_000_000_000, share_burned(1, 2000)) == 500
expect cost(100_000_000_000, share_burned(30_000_000, 3000)) == 99_995_460_008

expect share_burned(100_000_000, 1) == whole
expect cost(1, share_burned(1, 1_000_000)) == 1

// The series x - x^2/2! + x^3/3! - ..., in whole numbers with 30 more bits than a Share has.
fn precise_share(delta_v: Int, exhaust: Int) -> i128 {
  var term = -(i128(1) << 80), total = i128(0)
  for n in 1..=100 {
    term = -term * delta_v / (i128(exhaust) * 1000 * n)
    total += term
  }

  total
}

test "a share is never too small, and at most four parts too large" (
  delta_v: DeltaV,
  exhaust: ExhaustSpeed,
) {
  // The series needs too many bits beyond 10 times the exhaust speed, so speed that up to match.
  speed = max(exhaust, delta_v.ceil_div(10_000))
  excess = (i128(share_burned(delta_v, speed)) << 30) - precise_share(delta_v, speed)
  expect 0 <= excess <= 4 << 30
}

test "a larger burn at a stronger exhaust may take a larger share, the same or a smaller one" {
  smaller = Effort { delta_v: 1000, exhaust: 1000 }
  larger = [1999, 2000, 2001].map(exhaust => Effort { delta_v: 2000, exhaust })
  expect larger.map(effort => effort.burns_more_than(smaller)) == [true, false, false]
}
