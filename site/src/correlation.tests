type Years = List<(Growth, Growth)> where it.size <= 100

// The textbook's formula, by way of the means, which shares no step with the code or its claim.
fn plain_correlation(pairs: [(F64, F64)]) -> F64 {
  if pairs.is_empty() { return 0.0 }
  mean_x = pairs.sum(pair => pair.0) / F64(pairs.size)
  mean_y = pairs.sum(pair => pair.1) / F64(pairs.size)
  swings = pairs.map(((x, y)) => (x - mean_x, y - mean_y))
  spread = (swings.sum(((x, _)) => x * x) * swings.sum(((_, y)) => y * y)).sqrt()
  if spread == 0.0 { 0.0 } else { swings.sum(((x, y)) => x * y) / spread }
}

test "a score is the textbook's correlation, to the nearest percent" (years: Years) {
  found = score(years.map(((x, y)) => Pair { x, y }))
  exact = 100.0 * plain_correlation(years.map(((x, y)) => (F64(x), F64(y))))
  expect F64(found).is_near(exact, 0.5 + 1e-9)
}

test "a century of the widest swings that there can be doesn't overflow" {
  swings = List.filled_by(100, year => year % 2 * 1100)
  expect score(swings.map(x => Pair { x, y: x })) == 100
  expect score(swings.map(x => Pair { x, y: 1100 - x })) == -100
}

test nearest_percent {
  744, 1_000_000  => 74
  745, 1_000_000  => 75
  -745, 1_000_000 => -75
  -4, 1_000_000   => 0
}
