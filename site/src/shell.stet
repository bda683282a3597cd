import ./growth { Width }
import ./matching { Series, compare }
import ./placement { Placement, century }

// A slice of one clam's shell. Its bands are numbered as they were mounted, which may be backward.
pub data Shell {
  key name: Text,
  widths: List<Width>,
  scarred_bands: List<Int>,
  // The years in which it really grew, which the player has to find.
  truth: Placement,
} where widths.size == truth.band_count

pub fn Shell.series(self, placement: Placement) -> Series {
  require placement.band_count == @widths.size
  claim result.size == century
  claim every band, value in growth.relative(@widths) { result[placement.year_of(band)] == value }
  claim every year, value in result {
    value is none or any band in 0..@widths.size { placement.year_of(band) == year }
  }

  placement.lay_out(growth.relative(@widths))
}

pub fn Shell.score(self, placement: Placement, record: Series) -> Int {
  compare(@series(placement), record).score
}

// The years of the bands that this placement puts in the wrong year.
pub fn Shell.wrong_years(self, placement: Placement) -> List<Int> {
  claim result.is_empty() == @is_right(placement)

  var years = List<Int>()
  for band in 0..@widths.size {
    if placement.year_of(band) != @truth.year_of(band) { years.push(placement.year_of(band)) }
  }

  years
}

pub spec fn Shell.is_right(self, placement: Placement) -> Bool {
  every band in 0..@widths.size { placement.year_of(band) == @truth.year_of(band) }
}

pub fn Shell.centimeters(self) -> Int { @widths.sum() / 1000 }

// The record that these shells make once they're all dated.
pub fn true_record(shells: [Shell]) -> Series {
  matching.combine(shells.map(shell => shell.series(shell.truth)), century)
}

// Wherever it lies, a clam has the same series as a smaller copy of it, and so the same scores.
pub proof fn size_never_changes_a_series(small: Shell, large: Shell, times: Int, at: Placement) {
  require times >= 1 and large.widths.size == small.widths.size == at.band_count
  require every band, width in small.widths { large.widths[band] == times * width }
  claim large.series(at) == small.series(at)

  growth.size_makes_no_difference(small.widths, large.widths, times)
}
