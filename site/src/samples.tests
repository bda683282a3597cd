// Small shells, made by hand, for other tests to share.
import ./growth { Width }
import ./placement { BandCount, Placement }
import ./shell { Shell }

// The weather of the years 70 to 99.
const weather: List<Int> = [
  9, 14, 6, 11, 13, 7, 10, 15, 8, 12,
  6, 13, 9, 15, 7, 11, 14, 5, 12, 8,
  15, 6, 10, 13, 7, 14, 9, 6, 12, 11,
]

// A shell that lived from `first` to `last`, and grew `size` times as fast as the weather says.
pub fn sample(
  first: Int,
  last: Int,
  size: Int = 100,
  skipped: Int? = none,
  scars: [Int] = [],
) -> Shell {
  years = List.filled_by(last + 1 - first, i => first + i).filter(year => year != skipped)
  var truth = Placement(BandCount(years.size), first)
  if skipped is some(year) { truth = truth.with_gap(year - first).slid_to(first) }
  Shell {
    name: "Born in {first}",
    widths: years.map(year => Width(size * weather[year - 70])),
    scarred_bands: scars.filter_map(year => years.find(year)),
    truth,
  }
}
