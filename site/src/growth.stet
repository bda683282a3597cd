// Turns the widths of bands into relative growth, which is all that matches are judged on.

// How many bands on each side of a band it's compared with.
const reach = 5

// The relative growth of a band that's exactly as wide as its neighbors' average.
pub const usual = 100

// A band's width, in hundredths of a millimeter.
pub type Width = Int where it >= 1

// Each band's width, as a percentage of the average of the bands around it. That takes out the
// clam's size, and also the way that it slows down with age.
pub fn relative(widths: [Width]) -> List<Int> {
  claim result.size == widths.size
  claim every band in 0..widths.size { result[band] == relative_at(widths, band) }

  List.filled_by(widths.size, band => relative_at(widths, band))
}

fn relative_at(widths: [Width], band: Int) -> Int {
  require 0 <= band < widths.size

  // It's the band's width over the average of those within five of it, as a whole percentage.
  spec within_five = widths[max(band - 5, 0)..min(band + 6, widths.size)]
  spec total = within_five.sum()
  claim result * total <= 100 * widths[band] * within_five.size < (result + 1) * total

  nearby = around(widths, band)
  usual * widths[band] * nearby.size / nearby.sum()
}

fn around(widths: [Width], band: Int) -> [Width] {
  require 0 <= band < widths.size

  widths[max(band - reach, 0)..min(band + reach + 1, widths.size)]
}

// A clam that's any number of times as large as another has exactly the same relative growth.
pub proof fn size_makes_no_difference(small: [Width], large: [Width], times: Int) {
  require times >= 1 and large.size == small.size
  require every band in 0..small.size { large[band] == times * small[band] }
  claim relative(large) == relative(small)

  prove every band in 0..small.size { relative_at(large, band) == relative_at(small, band) } by {
    sum_scales(around(small, band), around(large, band), times)
    nearby = around(small, band)
    factor_cancels(usual * small[band] * nearby.size, nearby.sum(), times)
  }
}

proof fn sum_scales(small: [Width], large: [Width], times: Int) {
  require large.size == small.size
  require every band in 0..small.size { large[band] == times * small[band] }
  claim large.sum() == times * small.sum() and small.sum() >= small.size

  if small.size > 0 { sum_scales(small[1..], large[1..], times) }
}

proof fn factor_cancels(top: Int, bottom: Int, times: Int) {
  require top >= 0 and bottom >= 1 and times >= 1
  claim (times * top) / (times * bottom) == top / bottom
}
