// The algebra behind the claims in correlation.stet.
part of correlation

// The sum of (x - y)², multiplied out.
spec fn squared_differences(pairs: [Pair]) -> Int {
  pairs.sum(pair => pair.x * pair.x)
    + pairs.sum(pair => pair.y * pair.y)
    - 2 * pairs.sum(pair => pair.x * pair.y)
}

proof fn squared_differences_are_small(pairs: [Pair], tolerance: Int) {
  require every pair in pairs { (pair.x - pair.y).abs() <= tolerance }
  claim squared_differences(pairs) <= tolerance * tolerance * pairs.size

  if pairs.first() is some(first) {
    squared_differences_are_small(pairs[1..], tolerance)
    prove (first.x - first.y) * (first.x - first.y) <= tolerance * tolerance
  }
}

// The variance of x - y is of_x + of_y - 2 * together.
proof fn small_difference_means_high_ratio(of_x: Int, of_y: Int, together: Int) {
  require of_x > 0 and of_y >= 0 and 4 * (of_x + of_y - 2 * together) <= of_x
  claim together > 0 and 4 * together * together >= 3 * of_x * of_y

  // 8 * together is at least this sum, and (a + b)² is never less than 4ab.
  prove (3 * of_x + 4 * of_y) * (3 * of_x + 4 * of_y) >= 48 * of_x * of_y
}

proof fn high_ratio_rounds_high(percent: Int, top: Int, square: Int, least: Int) {
  require top > 0 and square > 0 and is_nearest_percent(percent, top, square)
  require 10_000 * top * top >= least * least * square
  claim percent >= least

  above = 2 * percent + 1
  prove above * above > 4 * least * least
}

// This is the Cauchy–Schwarz inequality.
proof fn covariance_is_bounded(pairs: [Pair]) {
  claim variance_of_x(pairs) >= 0 and variance_of_y(pairs) >= 0
  claim if variance_of_x(pairs) > 0 {
    covariance(pairs) * covariance(pairs) <= variance_of_x(pairs) * variance_of_y(pairs)
  }

  no_variance_is_negative(pairs, 1, 0)
  no_variance_is_negative(pairs, 0, 1)
  no_variance_is_negative(pairs, covariance(pairs), -variance_of_x(pairs))
}

// The sum here is the variance of a * x + b * y.
proof fn no_variance_is_negative(pairs: [Pair], a: Int, b: Int) {
  claim a * a * variance_of_x(pairs) + 2 * a * b * covariance(pairs) + b * b * variance_of_y(pairs)
    >= 0

  total = a * pairs.sum(pair => pair.x) + b * pairs.sum(pair => pair.y)
  no_sum_of_squares_is_negative(pairs, pairs.size * a, pairs.size * b, -total)
}

// The sum here is that of (a * x + b * y + c)², multiplied out.
proof fn no_sum_of_squares_is_negative(pairs: [Pair], a: Int, b: Int, c: Int) {
  claim a * a * pairs.sum(pair => pair.x * pair.x)
      + b * b * pairs.sum(pair => pair.y * pair.y)
      + 2 * a * b * pairs.sum(pair => pair.x * pair.y)
      + 2 * a * c * pairs.sum(pair => pair.x)
      + 2 * b * c * pairs.sum(pair => pair.y)
      + c * c * pairs.size
    >= 0

  if pairs.first() is some(first) {
    no_sum_of_squares_is_negative(pairs[1..], a, b, c)
    term = a * first.x + b * first.y + c
    prove term * term >= 0
  }
}

proof fn sums_are_small(pairs: [Pair]) {
  spec most = 1100 * pairs.size
  claim 0 <= pairs.sum(pair => pair.x) <= most and 0 <= pairs.sum(pair => pair.y) <= most
  claim 0 <= pairs.sum(pair => pair.x * pair.x) <= 1100 * most
  claim 0 <= pairs.sum(pair => pair.x * pair.y) <= 1100 * most
  claim 0 <= pairs.sum(pair => pair.y * pair.y) <= 1100 * most

  if pairs.size > 0 { sums_are_small(pairs[1..]) }
}
