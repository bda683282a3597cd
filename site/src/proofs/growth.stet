// The algebra behind the claims in growth.stet.
part of growth

proof fn enlarging_bounds_growth(
  small: [Width],
  large: [Width],
  least: Int,
  most: Int,
  per: Int,
  band: Int,
) {
  require is_enlarged(small, large, least, most, per) and 0 <= band < small.size
  claim least * relative_at(large, band) < most * (relative_at(small, band) + 1)
    and least * relative_at(small, band) < most * (relative_at(large, band) + 1)

  sum_scales(around(small, band), around(large, band), least, most, per)
  factor = usual * around(small, band).size
  (small_top, small_bottom) = (factor * small[band], around(small, band).sum())
  (large_top, large_bottom) = (per * factor * large[band], per * around(large, band).sum())
  (small_growth, large_growth) = (relative_at(small, band), relative_at(large, band))
  quotients_are_close(
    small_growth, small_top, small_bottom, large_growth, large_top, large_bottom, least, most,
  )
}

proof fn sum_scales(small: [Width], large: [Width], least: Int, most: Int, per: Int) {
  require is_enlarged(small, large, least, most, per)
  claim least * small.sum() <= per * large.sum() <= most * small.sum()
  claim small.sum() >= small.size

  if small.size > 0 { sum_scales(small[1..], large[1..], least, most, per) }
}

proof fn quotients_are_close(
  a: Int,
  a_top: Int,
  a_bottom: Int,
  b: Int,
  b_top: Int,
  b_bottom: Int,
  least: Int,
  most: Int,
) {
  require 1 <= least <= most and a_top >= 0 and a_bottom >= 1
  require a * a_bottom <= a_top < (a + 1) * a_bottom and b * b_bottom <= b_top < (b + 1) * b_bottom
  require least * a_top <= b_top <= most * a_top and least * a_bottom <= b_bottom <= most * a_bottom
  claim least * b < most * (a + 1) and least * a < most * (b + 1)

  prove least * b * a_bottom <= b * b_bottom <= most * a_top < most * (a + 1) * a_bottom
}
