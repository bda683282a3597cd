// Pearson's correlation. It's worked out in whole numbers, so that a claim can say just what it is.
part proofs/correlation

import ./growth { Growth }
import ./placement { century }

pub data Pair { x: Growth, y: Growth }

// These three are the textbook's, times the square of the number of pairs, which keeps them whole.
pub spec fn covariance(pairs: [Pair]) -> Int {
  pairs.size * pairs.sum(pair => pair.x * pair.y)
    - pairs.sum(pair => pair.x) * pairs.sum(pair => pair.y)
}

pub spec fn variance_of_x(pairs: [Pair]) -> Int {
  total = pairs.sum(pair => pair.x)
  pairs.size * pairs.sum(pair => pair.x * pair.x) - total * total
}

pub spec fn variance_of_y(pairs: [Pair]) -> Int {
  total = pairs.sum(pair => pair.y)
  pairs.size * pairs.sum(pair => pair.y * pair.y) - total * total
}

// Whether `percent` is the whole number nearest to 100 * top / √square, where a half rounds away
// from zero. Each bound is doubled and squared, which leaves no fraction and no root.
pub spec fn is_nearest_percent(percent: Int, top: Int, square: Int) -> Bool {
  (below, above) = (max(2 * percent.abs() - 1, 0), 2 * percent.abs() + 1)
  has_its_sign = if top < 0 { percent <= 0 } else { percent >= 0 }
  has_its_sign and below * below * square <= 40_000 * top * top < above * above * square
}

// A side that never varies has no pattern to match, and gives 0.
pub fn score(pairs: [Pair]) -> Int {
  require pairs.size <= century
  claim never panics
  spec spread = variance_of_x(pairs) * variance_of_y(pairs)
  claim if spread == 0 {
    result == 0
  } else {
    is_nearest_percent(result, covariance(pairs), spread)
  }

  claim -100 <= result <= 100

  proof covariance_is_bounded(pairs)
  proof sums_are_small(pairs)
  (sum_x, sum_y) = (pairs.sum(pair => pair.x), pairs.sum(pair => pair.y))
  together = pairs.size * pairs.sum(pair => pair.x * pair.y) - sum_x * sum_y
  spread_x = pairs.size * pairs.sum(pair => pair.x * pair.x) - sum_x * sum_x
  spread_y = pairs.size * pairs.sum(pair => pair.y * pair.y) - sum_y * sum_y
  if spread_x == 0 or spread_y == 0 { return 0 }
  prove 0 < spread_x < 1 << 34 and 0 < spread_y < 1 << 34 and together.abs() < 1 << 35
  prove together * together <= spread_x * spread_y
  nearest_percent(together, i128(spread_x) * spread_y)
}

fn nearest_percent(top: i128, square: i128) -> Int {
  require 0 < square < 1 << 70 and -(1 << 35) < top < 1 << 35 and top * top <= square
  claim never panics
  claim is_nearest_percent(result, top, square)
  claim -100 <= result <= 100

  halves = Int(40_000 * top * top / square).isqrt()
  percent = (halves + 1) / 2
  if top < 0 { -percent } else { percent }
}

// Anything that varies matches itself perfectly.
pub proof fn equal_sides_score_100(pairs: [Pair]) {
  require every pair in pairs { pair.x == pair.y }
  require pairs.size <= century and variance_of_x(pairs) > 0
  claim score(pairs) == 100

  sum_same(pairs, pair => pair.x, pair => pair.y)
  sum_same(pairs, pair => pair.x * pair.x, pair => pair.x * pair.y)
  sum_same(pairs, pair => pair.x * pair.x, pair => pair.y * pair.y)
  high_ratio_rounds_high(
    score(pairs),
    covariance(pairs),
    variance_of_x(pairs) * variance_of_y(pairs),
    100,
  )
}

// Whether the standard deviation of x is at least this much.
pub spec fn varies_by(pairs: [Pair], deviation: Int) -> Bool {
  variance_of_x(pairs) >= deviation * deviation * pairs.size * pairs.size
}

// Differences of up to half a standard deviation can't hide a pattern.
pub proof fn close_sides_score_well(pairs: [Pair], tolerance: Int) {
  require 0 < pairs.size <= century and tolerance > 0 and varies_by(pairs, 2 * tolerance)
  require every pair in pairs { (pair.x - pair.y).abs() <= tolerance }
  claim score(pairs) >= 86

  (of_x, of_y, together) = (variance_of_x(pairs), variance_of_y(pairs), covariance(pairs))
  covariance_is_bounded(pairs)
  squared_differences_are_small(pairs, tolerance)

  // This is the variance of x - y, which is small since each difference is.
  drift = pairs.sum(pair => pair.x) - pairs.sum(pair => pair.y)
  prove of_x + of_y - 2 * together == pairs.size * squared_differences(pairs) - drift * drift
  small_difference_means_high_ratio(of_x, of_y, together)
  high_ratio_rounds_high(score(pairs), together, of_x * of_y, 86)
}
