// Pearson's correlation. It's worked out in whole numbers, so that a claim can say just what it is.

pub data Pair { x: Int, y: Int }

// These three are the textbook's, times the square of the number of pairs, which keeps them whole.
pub spec fn covariance(pairs: [Pair]) -> Int {
  pairs.size * pairs.sum(pair => pair.x * pair.y)
    - pairs.sum(pair => pair.x) * pairs.sum(pair => pair.y)
}

pub spec fn variance_of_x(pairs: [Pair]) -> Int {
  total = pairs.sum(pair => pair.x)
  pairs.size * pairs.sum(pair => pair.x * pair.x) - total * total
}

pub spec fn variance_of_y(pairs: [Pair]) -> Int {
  total = pairs.sum(pair => pair.y)
  pairs.size * pairs.sum(pair => pair.y * pair.y) - total * total
}

// Whether `percent` is the whole number nearest to 100 * top / √square, where a half rounds away
// from zero. Each bound is doubled and squared, which leaves no fraction and no root.
pub spec fn is_nearest_percent(percent: Int, top: Int, square: Int) -> Bool {
  (below, above) = (max(2 * percent.abs() - 1, 0), 2 * percent.abs() + 1)
  has_its_sign = if top < 0 { percent <= 0 } else { percent >= 0 }
  has_its_sign and below * below * square <= 40_000 * top * top < above * above * square
}

// A side that never varies has no pattern to match, and gives 0.
pub fn score(pairs: [Pair]) -> Int {
  spec spread = variance_of_x(pairs) * variance_of_y(pairs)
  claim if spread == 0 {
    result == 0
  } else {
    is_nearest_percent(result, covariance(pairs), spread)
  }

  claim -100 <= result <= 100

  proof covariance_is_bounded(pairs)
  (sum_x, sum_y) = (pairs.sum(pair => pair.x), pairs.sum(pair => pair.y))
  together = pairs.size * pairs.sum(pair => pair.x * pair.y) - sum_x * sum_y
  spread_x = pairs.size * pairs.sum(pair => pair.x * pair.x) - sum_x * sum_x
  spread_y = pairs.size * pairs.sum(pair => pair.y * pair.y) - sum_y * sum_y
  if spread_x == 0 or spread_y == 0 { return 0 }
  nearest_percent(together, i128(spread_x) * spread_y)
}

fn nearest_percent(top: i128, square: i128) -> Int {
  require square > 0
  claim is_nearest_percent(result, top, square)
  claim if top * top <= square { -100 <= result <= 100 }

  halves = Int(40_000 * top * top / square).isqrt()
  percent = (halves + 1) / 2
  if top < 0 { -percent } else { percent }
}

// This is the Cauchy–Schwarz inequality.
proof fn covariance_is_bounded(pairs: [Pair]) {
  claim variance_of_x(pairs) >= 0 and variance_of_y(pairs) >= 0
  claim if variance_of_x(pairs) > 0 {
    covariance(pairs) * covariance(pairs) <= variance_of_x(pairs) * variance_of_y(pairs)
  }

  no_variance_is_negative(pairs, 1, 0)
  no_variance_is_negative(pairs, 0, 1)
  no_variance_is_negative(pairs, covariance(pairs), -variance_of_x(pairs))
}

// The sum here is the variance of a * x + b * y.
proof fn no_variance_is_negative(pairs: [Pair], a: Int, b: Int) {
  claim a * a * variance_of_x(pairs) + 2 * a * b * covariance(pairs) + b * b * variance_of_y(pairs)
    >= 0

  total = a * pairs.sum(pair => pair.x) + b * pairs.sum(pair => pair.y)
  no_sum_of_squares_is_negative(pairs, pairs.size * a, pairs.size * b, -total)
}

// The sum here is that of (a * x + b * y + c)², multiplied out.
proof fn no_sum_of_squares_is_negative(pairs: [Pair], a: Int, b: Int, c: Int) {
  claim a * a * pairs.sum(pair => pair.x * pair.x)
      + b * b * pairs.sum(pair => pair.y * pair.y)
      + 2 * a * b * pairs.sum(pair => pair.x * pair.y)
      + 2 * a * c * pairs.sum(pair => pair.x)
      + 2 * b * c * pairs.sum(pair => pair.y)
      + c * c * pairs.size
    >= 0

  if pairs.first() is some(first) {
    no_sum_of_squares_is_negative(pairs[1..], a, b, c)
    term = a * first.x + b * first.y + c
    prove term * term >= 0
  }
}
