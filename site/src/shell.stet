import ./correlation
import ./growth { Width }
import ./matching { Series, compare, shared_pairs }
import ./placement { Placement, bands_reach_both_ends, century, gap_years_fix_every_band }

// A slice of one clam's shell. Its bands are numbered as they were mounted, which may be backward.
pub data Shell {
  key name: Text,
  widths: List<Width>,
  scarred_bands: List<Int>,
  // The years in which it really grew, which the player has to find.
  truth: Placement,
} where widths.size == truth.band_count and every band in scarred_bands { 0 <= band < widths.size }

pub fn Shell.series(self, placement: Placement) -> Series {
  require placement.band_count == @widths.size
  claim never panics
  claim result.size == century
  claim every band, value in growth.relative(@widths) { result[placement.year_of(band)] == value }
  claim every year, value in result {
    value is none or any band in 0..@widths.size { placement.year_of(band) == year }
  }

  placement.lay_out(growth.relative(@widths))
}

pub fn Shell.score(self, placement: Placement, target: Series) -> Int {
  compare(@series(placement), target).score
}

// Whether the shell would convince in its true place.
pub fn Shell.convinces(self, record: Series) -> Bool {
  require record.size == century
  claim never panics
  spec overlap = compare(@series(@truth), record)
  claim result == (overlap.years >= 12 and overlap.score >= 75)

  compare(@series(@truth), record).verdict() == :convincing
}

// The bands that this placement puts in the wrong year.
pub fn Shell.wrong_bands(self, placement: Placement) -> List<Int> {
  claim result.is_empty() == @is_right(placement)

  @bands().filter(band => placement.year_of(band) != @truth.year_of(band))
}

pub fn Shell.bands(self) -> List<Int> {
  claim result == range_list(0, @widths.size)

  List.filled_by(@widths.size, band => band)
}

pub spec fn Shell.is_right(self, placement: Placement) -> Bool {
  every band in 0..@widths.size { placement.year_of(band) == @truth.year_of(band) }
}

pub proof fn Shell.right_placement_looks_true(self, placement: Placement) {
  require placement.band_count == @widths.size and @is_right(placement)
  claim @series(placement) == @series(@truth)
  claim placement.is_flipped == @truth.is_flipped and placement.last_year() == @truth.last_year()

  bands_reach_both_ends(@truth)
}

// A clam's first year and the years that it skipped are all that a player needs to be told, once
// the slice lies the right way round.
pub proof fn Shell.its_years_are_enough(self, placement: Placement, record: Series) {
  require placement.band_count == @widths.size and placement.is_flipped == @truth.is_flipped
  require placement.start == @truth.start and placement.gap_years() == @truth.gap_years()
  require record.size == century and @convinces(record)
  claim @is_right(placement) and compare(@series(placement), record).verdict() == :convincing

  gap_years_fix_every_band(placement, @truth)
  @right_placement_looks_true(placement)
}

// Bands that only move about in years before the record make no difference to the overlap.
pub proof fn Shell.newer_bands_fix_the_overlap(
  self,
  a: Placement,
  b: Placement,
  last_unknown: Int,
  record: Series,
) {
  require a.band_count == b.band_count == @widths.size and record.size == century
  require every year, growth in record { year > last_unknown or growth is none }
  require every band in 0..@widths.size {
    a.year_of(band) == b.year_of(band) or max(a.year_of(band), b.year_of(band)) <= last_unknown
  }

  claim every year in 0..century { record[year] is none or @series(a)[year] == @series(b)[year] }
  claim compare(@series(a), record).years == compare(@series(b), record).years
  claim compare(@series(a), record).score == compare(@series(b), record).score

  prove every year in 0..century { record[year] is none or @series(a)[year] == @series(b)[year] }
  prove shared_pairs(@series(a), record) == shared_pairs(@series(b), record)
}

pub fn Shell.centimeters(self) -> Int { @widths.sum() / 1000 }

// The record that these shells make once they're all dated.
pub fn true_record(shells: [Shell]) -> Series {
  spec all = shells.map(shell => shell.series(shell.truth))
  claim never panics
  claim result.size == century
  claim every year, average in result { average == matching.average_in(year, all) }

  matching.combine(shells.map(shell => shell.series(shell.truth)), century)
}

// Wherever it lies, a clam has the same series as a smaller copy of it, and so the same scores.
pub proof fn size_never_changes_a_series(
  small: Shell,
  large: Shell,
  times: Int,
  per: Int,
  at: Placement,
) {
  require small.widths.size == at.band_count
  require growth.is_enlarged(small.widths, large.widths, times, times, per)
  claim large.series(at) == small.series(at)

  growth.size_makes_no_difference(small.widths, large.widths, times, per)
}

// Laid on the same years, a clam and an exact enlargement of it score 100, unless they never vary.
pub proof fn an_enlargement_matches_perfectly(
  small: Shell,
  large: Shell,
  times: Int,
  per: Int,
  at: Placement,
) {
  require small.widths.size == at.band_count
  require growth.is_enlarged(small.widths, large.widths, times, times, per)

  spec overlap = compare(large.series(at), small.series(at))
  spec pairs = shared_pairs(large.series(at), small.series(at))
  claim if at.band_count >= 12 and correlation.variance_of_x(pairs) > 0 {
    overlap.score == 100 and overlap.verdict() == :convincing
  }

  size_never_changes_a_series(small, large, times, per, at)
  one_placement_shares_every_band(small, large, at)
  if correlation.variance_of_x(pairs) > 0 { correlation.equal_sides_score_100(pairs) }
}

// A rough enlargement convinces too, if its good and lean years stand out and none is extreme.
pub proof fn a_rough_enlargement_convinces(
  small: Shell,
  large: Shell,
  times: Int,
  per: Int,
  at: Placement,
) {
  require small.widths.size == at.band_count
  require growth.is_roughly_enlarged(small.widths, large.widths, times, per)
  require every value in growth.relative(small.widths) { value <= 2 * growth.usual }

  spec overlap = compare(large.series(at), small.series(at))
  spec pairs = shared_pairs(large.series(at), small.series(at))
  claim if at.band_count >= 12 and correlation.varies_by(pairs, 10) {
    overlap.verdict() == :convincing
  }

  one_placement_shares_every_band(small, large, at)
  growth.rough_size_makes_little_difference(small.widths, large.widths, times, per)
  prove every year in 0..century {
    if large.series(at)[year] is some(x) and small.series(at)[year] is some(y) {
      (x - y).abs() <= 5
    }
  }

  if at.band_count >= 12 and correlation.varies_by(pairs, 10) {
    correlation.close_sides_score_well(pairs, 5)
  }
}

proof fn one_placement_shares_every_band(small: Shell, large: Shell, at: Placement) {
  require small.widths.size == large.widths.size == at.band_count
  claim compare(large.series(at), small.series(at)).years == at.band_count

  prove every year in 0..century {
    (large.series(at)[year] is none) == (small.series(at)[year] is none)
  }
}
