import ./matching { Overlap, Series, compare }
import ./placement { Placement, century, max_gaps }
import ./shell { Shell }

// A shell's slice, as it lies on the bench.
pub type Strip {
  pub readonly shell: Shell,
  pub readonly placement: Placement,
  pub readonly is_dated: Bool = false,
}
  claim @placement.band_count == @shell.widths.size
  // A wrong date would spoil every shell that was matched to it afterward, and the storm's year.
  claim if @is_dated { @shell.is_right(@placement) }

// Why a strip can't be dated where it lies.
pub type Refusal =
  | unconvincing
  | coincidence
  | not_yet_datable
  | score_cannot_settle(truth: Placement)
  | nearly(wrong_bands: Int)
  | wrong_beyond_record

pub fn Strip.loose(shell: Shell, start: Int) -> Strip {
  claim result.shell == shell and result.is_untouched()

  Strip { shell, placement: Placement(shell.truth.band_count, start) }
}

pub spec fn Strip.is_untouched(self) -> Bool {
  not @is_dated and not @placement.is_flipped and @placement.gaps.is_empty()
}

// A shell whose years are already known.
pub fn Strip.dated(take shell: Shell) -> Strip {
  claim result.shell == shell and result.is_dated

  Strip { shell, placement: shell.truth, is_dated: true }
}

pub fn Strip.series(self) -> Series { @shell.series(@placement) }

// The target is the record, another strip or a raft.
pub fn Strip.overlap(self, target: Series) -> Overlap {
  claim result == compare(@shell.series(@placement), target)

  compare(@series(), target)
}

pub fn Strip.is_scarred_in(self, year: Int) -> Bool {
  @shell.scarred_bands.any(band => @placement.year_of(band) == year)
}

// The strip's placement with a new gap in the middle of its overlap. One side has to move to make
// room, and the side that matches the target better is the one that holds still.
pub fn Strip.with_new_gap(self, target: Series) -> Placement {
  // Closing the new gap from the side that it pushed puts everything back.
  spec new_gap = @placement.gaps.size
  claim if new_gap < max_gaps {
    result.with_gap_undone(new_gap) == @placement
  } else {
    result == @placement
  }

  shared = @overlap(target).years
  bands_to_right = if shared >= matching.min_overlap {
    @overhang(target) + shared / 2
  } else {
    @placement.band_count / 2
  }

  bands_to_left = @placement.band_count - bands_to_right
  holding_right = @placement.with_gap(bands_to_left, pushing: :left)
  holding_left = @placement.with_gap(bands_to_left, pushing: :right)
  if @shell.score(holding_left, target) > @shell.score(holding_right, target) {
    holding_left
  } else {
    holding_right
  }
}

// How many bands stick out to the right of the overlap. One or two don't count, since they may only
// lie in years that the target skipped. So none ever stick out past the record.
fn Strip.overhang(self, target: Series) -> Int {
  years = @shell.bands().map(band => @placement.year_of(band))
  last_shared = years.filter(year => target[year] is not none).max() else return 0
  bands = years.count(year => year > last_shared)
  if bands > max_gaps { bands } else { 0 }
}

// The strip's placement after Remove gap. That undoes the gap, unless it would spoil a match with
// the record.
pub fn Strip.with_gap_removed_by_player(self, gap: Int, record: Series) -> Placement {
  require 0 <= gap < @placement.gaps.size and record.size == century
  claim result.gaps == @placement.gaps.without(gap)
  claim result.band_count == @placement.band_count and result.is_flipped == @placement.is_flipped

  // If the strip convinces and the gap is older than the record, the newer bands keep their years.
  spec gap_year = @placement.year_of_gap(gap)
  spec before = @overlap(record)
  spec is_behind_a_match = before.years >= 12
    and before.score >= 75
    and every year in 0..=gap_year { record[year] is none }
  claim if is_behind_a_match {
    every band in 0..@placement.band_count {
      @placement.year_of(band) < gap_year or result.year_of(band) == @placement.year_of(band)
    }
  } else {
    result == @placement.with_gap_undone(gap)
  }

  // The player doesn't lose that match: each year of the record meets the same growth as before.
  claim if is_behind_a_match {
    spec after = compare(@shell.series(result), record)
    after.years == before.years and after.score == before.score and every year in 0..century {
      record[year] is none or @shell.series(result)[year] == @series()[year]
    }
  }

  closed = @placement.with_gap_undone(gap)
  is_older = record[..@placement.year_of_gap(gap) + 1].all(growth => growth is none)
  if not is_older or @overlap(record).verdict() != :convincing { return closed }

  // The older bands move up instead, into a year that the record doesn't have either.
  held = closed.slid_to(@placement.start + 1)
  proof @shell.newer_bands_fix_the_overlap(@placement, held, gap_year, record)
  held
}

pub fn Strip.place(edit self, placement: Placement) {
  claim @shell == old @shell and @is_dated == old @is_dated
  claim if old @is_dated { identical(self, old self) }
  claim if not @is_dated and placement.band_count == @shell.widths.size { @placement == placement }

  if not @is_dated and placement.band_count == @shell.widths.size { @placement = placement }
}

pub fn Strip.date(edit self, record: Series) {
  spec overlap = old @overlap(record)
  claim succeeds == (overlap.verdict() == :convincing and @shell.is_right(@placement))
  claim if succeeds { @is_dated and overlap.years >= 12 } else { identical(self, old self) }
  claim @shell == old @shell and @placement == old @placement
  claim (fails Refusal.unconvincing) == (overlap.verdict() != :convincing)

  // Each reason is true. So a player who has found the slice's place is never sent away from it.
  spec was = old self
  spec has_found_its_place = was.placement.is_flipped == was.shell.truth.is_flipped
    and any band in 0..was.placement.band_count {
      was.meets(record, band) and was.is_in_its_year(band)
    }

  claim if fails Refusal.coincidence { not has_found_its_place }
  claim if fails Refusal.nearly(wrong_bands) {
    has_found_its_place
      and wrong_bands
        == range_list(0, was.placement.band_count).count(band => not was.is_in_its_year(band))
  }

  // A player who's told to keep looking has a higher score to find, and it would be accepted.
  spec true_overlap = compare(was.shell.series(was.shell.truth), record)
  claim if fails Refusal.nearly(_) {
    true_overlap.verdict() == :convincing and true_overlap.score > overlap.score
  }

  claim if fails Refusal.not_yet_datable {
    has_found_its_place and true_overlap.verdict() != :convincing
  }

  // The answer is only given away when the score can't lead to it, and it would be accepted.
  claim if fails Refusal.score_cannot_settle(given) {
    has_found_its_place
      and given == was.shell.truth
      and true_overlap.verdict() == :convincing
      and true_overlap.score <= overlap.score
  }

  claim if fails Refusal.wrong_beyond_record {
    every band in 0..was.placement.band_count {
      was.is_in_its_year(band) or not was.meets(record, band)
    }
  }

  if @overlap(record).verdict() != :convincing { fail Refusal.unconvincing }
  if not @shell.wrong_bands(@placement).is_empty() { fail @diagnose(record) }
  @is_dated = true
}

fn Strip.diagnose(self, record: Series) -> Refusal {
  wrong = @shell.wrong_bands(@placement)
  shared = @shell.bands().filter(band => record[@placement.year_of(band)] is not none)
  prove every band in 0..@placement.band_count { wrong.has(band) == not @is_in_its_year(band) }
  prove every band in 0..@placement.band_count { shared.has(band) == @meets(record, band) }
  if shared.all(band => not wrong.has(band)) { return :wrong_beyond_record }

  // A slice that lies backward can have one band in its year by chance.
  is_backward = @placement.is_flipped != @shell.truth.is_flipped
  if is_backward or shared.all(band => wrong.has(band)) { return :coincidence }

  if not @shell.convinces(record) { return :not_yet_datable }
  if @shell.score(@shell.truth, record) <= @shell.score(@placement, record) {
    :score_cannot_settle(@shell.truth)
  } else {
    :nearly(wrong.size)
  }
}

spec fn Strip.is_in_its_year(self, band: Int) -> Bool {
  @placement.year_of(band) == @shell.truth.year_of(band)
}

spec fn Strip.meets(self, record: Series, band: Int) -> Bool {
  record.get(@placement.year_of(band)) is some(some(_))
}
