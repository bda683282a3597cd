// Where a slice lies on the bench. Years are whole numbers, counted from the start of the century.
import json { Json }

pub const century = 100
pub const max_gaps = 2

pub type BandCount = Int where 2 <= it <= century - max_gaps

pub type Side = left | right
pub Side is Json

fn Side.opposite(self) -> Side {
  if self == :left { :right } else { :left }
}

// A gap is given as the number of bands to its left. The gaps are in no order, so that each keeps
// its index when it's moved past another.
pub type Placement {
  pub readonly band_count: BandCount,
  pub readonly start: Int,
  pub readonly is_flipped: Bool = false,
  pub readonly gaps: List<Int> = [],
  // For each gap, the side whose bands made room for it, and so go back when it's closed.
  pub readonly pushed_sides: List<Side> = [],
}
  claim @pushed_sides.size == @gaps.size <= max_gaps
  claim every gap in @gaps { 0 < gap < @band_count }
  claim 0 <= @start and @start + @band_count + @gaps.size <= century

pub fn Placement.new(band_count: BandCount, start: Int) -> Placement {
  claim result.band_count == band_count and result.gaps.is_empty() and not result.is_flipped
  claim if 0 <= start <= century - band_count { result.start == start }

  Placement { band_count, start: start.clamp(0, century - band_count) }
}

// How many years the slice spans, counting its gaps.
pub fn Placement.length(self) -> Int { @band_count + @gaps.size }

pub fn Placement.last_year(self) -> Int { @start + @length() - 1 }

// Bands are numbered as they were mounted, whichever way round the slice now lies.
pub fn Placement.year_of(self, band: Int) -> Int {
  from_left = if @is_flipped { @band_count - 1 - band } else { band }
  @start + from_left + @gaps.count(gap => gap <= from_left)
}

pub fn Placement.year_of_gap(self, index: Int) -> Int {
  require 0 <= index < @gaps.size

  gap = @gaps[index]
  @start + gap + @gaps.count(other => other < gap) + @gaps[..index].count(other => other == gap)
}

pub fn Placement.gap_years(self) -> List<Int> {
  // They're just the years of the slice that have no band, from the oldest on.
  claim every year: Int {
    result.has(year)
      == (@start <= year <= @last_year()
        and every band in 0..@band_count { @year_of(band) != year })
  }

  claim every later in 1..result.size { result[later - 1] < result[later] }

  years = List.filled_by(@gaps.size, index => @year_of_gap(index)).sorted()

  // Any other year has a band, which is found by counting the gaps before it.
  prove every year in @start..=@last_year() {
    spec from_left = year - @start - years.count(gap => gap < year)
    years.has(year)
      or (0 <= from_left < @band_count
        and @year_of(if @is_flipped { @band_count - 1 - from_left } else { from_left }) == year)
  }

  years
}

// How many gaps lie between this band and the one that's numbered before it.
pub spec fn Placement.gaps_before(self, band: Int) -> Int {
  require 0 < band < @band_count
  claim result == times_in(@gaps, if @is_flipped { @band_count - band } else { band })

  (@year_of(band) - @year_of(band - 1)).abs() - 1
}

// Takes a value for each band, and gives one for each year of the century that has a band in it.
pub fn Placement.lay_out<T: Copy>(self, values: [T]) -> List<T?> {
  require values.size == @band_count
  claim never panics
  claim result.size == century and result.count(value => value is not none) == @band_count
  claim every band, value in values { identical(result[@year_of(band)], some(value)) }
  claim every year, value in result {
    value is none or any band in 0..@band_count { @year_of(band) == year }
  }

  var years = List<T?>.filled(century, none)
  for band, value in values {
    invariant years.size == century and years.count(known => known is not none) == band
    invariant every done in 0..band { identical(years[@year_of(done)], some(values[done])) }
    invariant every year, known in years {
      known is none or any done in 0..band { @year_of(done) == year }
    }

    years[@year_of(band)] = value
  }

  years
}

// The slice stops at either end of the century.
pub fn Placement.slid_to(self, start: Int) -> Placement {
  claim result.band_count == @band_count
  claim every band in 0..@band_count {
    result.year_of(band) - @year_of(band) == result.start - @start
  }

  claim result.gaps == @gaps and result.is_flipped == @is_flipped
  claim if 0 <= start <= century - @length() { result.start == start }
  claim if start < 0 { result.start == 0 }
  claim if start > century - @length() { result.last_year() == century - 1 }

  Placement { ..self, start: start.clamp(0, century - @length()) }
}

// Turns the slice end for end where it lies. Each gap stays between the same two bands.
pub fn Placement.flipped(self) -> Placement {
  claim result.band_count == @band_count and result.is_flipped != @is_flipped
  claim every band in 0..@band_count {
    result.year_of(band) - @start == @last_year() - @year_of(band)
  }

  Placement {
    ..self,
    is_flipped: not @is_flipped,
    gaps: @gaps.map(gap => @band_count - gap),
    pushed_sides: @pushed_sides.map(side => side.opposite()),
  }
}

// Turns the slice end for end, together with a span of years that it lies in.
pub fn Placement.flipped_within(self, first: Int, last: Int) -> Placement {
  require 0 <= first <= @start and @last_year() <= last < century
  claim result.band_count == @band_count and result.is_flipped != @is_flipped
  claim every band in 0..@band_count { result.year_of(band) - first == last - @year_of(band) }

  @flipped().slid_to(first + last - @last_year())
}

// Opens a gap of one year by pushing the bands on one side outward, or else, if they're at an end
// of the century, the others. A slice that has all of its gaps is left as it is.
pub fn Placement.with_gap(take self, bands_to_left: Int, pushing: Side = :left) -> Placement {
  claim result.band_count == @band_count
  claim if @gaps.size < max_gaps { result.length() == @length() + 1 } else { result == self }
  claim result.is_flipped == @is_flipped
  claim result.start == @start or result.last_year() == @last_year()
  claim if @gaps.size < max_gaps and 0 < bands_to_left < @band_count {
    result.gaps == @gaps + [bands_to_left]
  }

  if @gaps.size == max_gaps { return self }
  gap = bands_to_left.clamp(1, @band_count - 1)
  has_room = if pushing == :left { @start > 0 } else { @last_year() < century - 1 }
  side = if has_room { pushing } else { pushing.opposite() }
  Placement {
    ..self,
    start: if side == :left { @start - 1 } else { @start },
    gaps: @gaps + [gap],
    pushed_sides: @pushed_sides + [side],
  }
}

// Says which side made room for each gap, and moves nothing. It takes one side for each.
pub fn Placement.with_pushed_sides(take self, sides: [Side]) -> Placement {
  if sides.size == @gaps.size { Placement { ..self, pushed_sides: sides } } else { self }
}

// The gap stops one band short of either end of its slice.
pub fn Placement.with_gap_moved(self, index: Int, bands_to_left: Int) -> Placement {
  require 0 <= index < @gaps.size

  // The slice stays where it is, and so does any other gap.
  claim result.band_count == @band_count and result.is_flipped == @is_flipped
  claim result.start == @start and result.gaps.size == @gaps.size
  claim every other, gap in @gaps { other == index or result.gaps[other] == gap }

  // The gap goes where it was put.
  claim if 0 < bands_to_left < @band_count { result.gaps[index] == bands_to_left }
  claim if bands_to_left <= 0 { result.gaps[index] == 1 }
  claim if bands_to_left >= @band_count { result.gaps[index] == @band_count - 1 }

  // However often a gap is moved, removing it has the same result.
  claim result.with_gap_undone(index) == @with_gap_undone(index)

  var gaps = @gaps
  gaps[index] = bands_to_left.clamp(1, @band_count - 1)
  Placement { ..self, gaps }
}

// Moves a gap by years and not by bands, which differ once it passes the other gap.
pub fn Placement.with_gap_in_year(self, index: Int, year: Int) -> Placement {
  require 0 <= index < @gaps.size

  years_to_left = year - @start
  others = @with_gap_undone(index).gaps
  @with_gap_moved(index, years_to_left - others.count(other => other < years_to_left))
}

// Closes a gap by pulling back the side that made room for it. The player's Remove gap has one more
// rule, which is in Strip.with_gap_removed_by_player.
pub fn Placement.with_gap_undone(self, index: Int) -> Placement {
  require 0 <= index < @gaps.size

  // The bands on one side of the gap keep their years.
  spec year = @year_of_gap(index)
  spec holds_left = every band in 0..@band_count {
    if @year_of(band) < year { result.year_of(band) == @year_of(band) }
  }

  spec holds_right = every band in 0..@band_count {
    if @year_of(band) > year { result.year_of(band) == @year_of(band) }
  }

  claim holds_left or holds_right

  // Just that gap goes.
  claim result.gaps == @gaps.without(index)
  claim result.band_count == @band_count and result.is_flipped == @is_flipped

  Placement {
    ..self,
    start: if @pushed_sides[index] == :left { @start + 1 } else { @start },
    gaps: @gaps[..index] + @gaps[index + 1..],
    pushed_sides: @pushed_sides[..index] + @pushed_sides[index + 1..],
  }
}

// Closes each gap that isn't listed. Of two gaps side by side, one goes unless it's listed twice.
pub fn Placement.with_only_gaps(self, listed: [Int]) -> Placement {
  claim result.band_count == @band_count and result.is_flipped == @is_flipped
  claim result.gaps.size <= listed.size
  claim result.gaps.size < @gaps.size or result == self
  claim every gap: Int {
    times_in(result.gaps, gap) == min(times_in(@gaps, gap), times_in(listed, gap))
  }

  var kept = self
  for index, gap in reverse @gaps {
    invariant index <= kept.gaps.size and kept.gaps[..index] == @gaps[..index]
    invariant kept.gaps.size < @gaps.size or kept == self
    invariant every other: Int {
      spec allowed = min(times_in(@gaps, other), times_in(listed, other))
      times_in(kept.gaps, other) == max(allowed, times_in(@gaps[..index], other))
    }

    if times_in(kept.gaps, gap) > times_in(listed, gap) { kept = kept.with_gap_undone(index) }
  }

  prove every gap in kept.gaps { 1 <= times_in(kept.gaps, gap) <= times_in(listed, gap) }
  kept
}

fn times_in(gaps: [Int], gap: Int) -> Int { gaps.count(other => other == gap) }

// Closes every gap, and leaves the newest band where it is.
pub fn Placement.without_gaps(self) -> Placement {
  claim result.last_year() == @last_year()

  Placement { ..self, start: @start + @gaps.size, gaps: [], pushed_sides: [] }
}

// However a slice has been handled, its bands lie in their order, or in just the reverse if it's
// flipped. So no two share a year.
pub proof fn bands_keep_their_order(placement: Placement) {
  claim every later in 0..placement.band_count {
    every earlier in 0..later {
      if placement.is_flipped {
        placement.year_of(earlier) > placement.year_of(later)
      } else {
        placement.year_of(earlier) < placement.year_of(later)
      }
    }
  }
}

// Each gap takes up a whole year of its own, inside the slice.
pub proof fn gaps_are_whole_years(placement: Placement, index: Int) {
  require 0 <= index < placement.gaps.size

  spec year = placement.year_of_gap(index)
  claim placement.start < year < placement.last_year()
  claim every band in 0..placement.band_count { placement.year_of(band) != year }
  claim every other in 0..placement.gaps.size {
    other == index or placement.year_of_gap(other) != year
  }
}

// A gap's number is how many bands lie in earlier years, so the claims on `gaps` are about where
// the player sees it.
pub proof fn gaps_lie_where_they_say(placement: Placement, index: Int) {
  require 0 <= index < placement.gaps.size

  claim every band in 0..placement.band_count {
    spec from_left = if placement.is_flipped { placement.band_count - 1 - band } else { band }
    (placement.year_of(band) < placement.year_of_gap(index)) == (from_left < placement.gaps[index])
  }
}

// It makes no difference to the bands which gap was added first.
pub proof fn gap_years_fix_every_band(a: Placement, b: Placement) {
  require a.band_count == b.band_count and a.is_flipped == b.is_flipped
  require a.start == b.start and a.gap_years() == b.gap_years()
  claim every band in 0..a.band_count { a.year_of(band) == b.year_of(band) }

  prove a.gaps.size == b.gaps.size
  prove a.gaps == b.gaps or (a.gaps.size == 2 and a.gaps[0] == b.gaps[1] and a.gaps[1] == b.gaps[0])
}

// A slice's span begins and ends with a band, and has all the others inside it.
pub proof fn bands_reach_both_ends(placement: Placement) {
  spec ends = (placement.year_of(0), placement.year_of(placement.band_count - 1))
  claim min(ends.0, ends.1) == placement.start and max(ends.0, ends.1) == placement.last_year()
  claim every band in 0..placement.band_count {
    placement.start <= placement.year_of(band) <= placement.last_year()
  }
}
