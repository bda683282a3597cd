// Turns the widths of bands into relative growth, which is all that matches are judged on.
part proofs/growth

// How many bands on each side of a band it's compared with.
const reach = 5

// The relative growth of a band that's exactly as wide as its neighbors' average.
pub const usual = 100

// A band's width, in hundredths of a millimeter. Ten meters is far beyond any clam, and rules out
// an overflow.
pub type Width = Int where 1 <= it <= 1_000_000

// A band's relative growth. At most, it's all the width of the eleven that it's compared with.
pub type Growth = Int where 0 <= it <= usual * (2 * reach + 1)

// Each band's width, as a percentage of the average of the bands around it. That takes out the
// clam's size, and also the way that it slows down with age.
pub fn relative(widths: [Width]) -> List<Growth> {
  claim result.size == widths.size
  claim every band in 0..widths.size { result[band] == relative_at(widths, band) }
  claim never panics

  List.filled_by(widths.size, band => Growth(relative_at(widths, band)))
}

fn relative_at(widths: [Width], band: Int) -> Int {
  require 0 <= band < widths.size
  claim 0 <= result <= 1100

  // It's the band's width over the average of those within five of it, as a whole percentage.
  spec within_five = widths[max(band - 5, 0)..min(band + 6, widths.size)]
  spec total = within_five.sum()
  claim result * total <= 100 * widths[band] * within_five.size < (result + 1) * total

  nearby = around(widths, band)
  usual * widths[band] * nearby.size / nearby.sum()
}

fn around(widths: [Width], band: Int) -> [Width] {
  require 0 <= band < widths.size

  widths[max(band - reach, 0)..min(band + reach + 1, widths.size)]
}

// A clam that's larger than another in any ratio, such as 3 to 2, has the same relative growth.
pub proof fn size_makes_no_difference(small: [Width], large: [Width], times: Int, per: Int) {
  require is_enlarged(small, large, times, times, per)
  claim relative(large) == relative(small)

  prove every band in 0..small.size { relative_at(large, band) == relative_at(small, band) } by {
    enlarging_bounds_growth(small, large, times, times, per, band)
  }
}

// No real clam is an exact enlargement, if only because its widths are rounded.
pub proof fn rough_size_makes_little_difference(
  small: [Width],
  large: [Width],
  times: Int,
  per: Int,
) {
  require is_roughly_enlarged(small, large, times, per)
  claim every band, value in relative(small) {
    if value <= 2 * usual { (relative(large)[band] - value).abs() <= 5 }
  }

  prove every band in 0..small.size {
    if relative_at(small, band) <= 2 * usual {
      (relative_at(large, band) - relative_at(small, band)).abs() <= 5
    }
  } by {
    enlarging_bounds_growth(small, large, 99 * times, 101 * times, 100 * per, band)
  }
}

// Each band of the large clam is from `least / per` to `most / per` times as wide as the small
// one's.
pub spec fn is_enlarged(small: [Width], large: [Width], least: Int, most: Int, per: Int) -> Bool {
  1 <= least <= most
    and per >= 1
    and large.size == small.size
    and every band, width in small { least * width <= per * large[band] <= most * width }
}

// Each band is within 1% of `times / per` times as wide.
pub spec fn is_roughly_enlarged(small: [Width], large: [Width], times: Int, per: Int) -> Bool {
  is_enlarged(small, large, 99 * times, 101 * times, 100 * per)
}
