import ./history
import ./lanes
import ./matching { Series }
import ./placement { Placement, century }
import ./rafts { Rafts, are_merged, is_taken_out, joins_nothing }
import ./shell { Shell }
import ./strip { Strip }

// One reef's strips, from the newest shell to the oldest.
pub type Puzzle {
  pub readonly strips: List<Strip>,
  pub readonly rafts: Rafts,
  // Whether the loose strips' lanes hide which shell comes next.
  pub readonly is_shuffled: Bool,
  pub readonly hints_used: Int = 0,
  pub readonly is_storm_revealed: Bool = false,
}
  claim @hints_used >= 0
  claim if @strips.first() is some(living) { living.is_dated }
  claim if @is_storm_revealed {
    every strip in @strips { strip.is_dated }
  }
  // No move adds, loses or swaps a shell, or changes a strip that's dated.
  claim every method {
    @strips.size == old @strips.size and every index, was in old @strips {
      @strips[index].shell == was.shell and if was.is_dated { @strips[index] == was }
    }
  }
  // Only dating a strip changes the record.
  claim every method except [date] { @dated() == old @dated() and @record() == old @record() }
  claim every method { @is_shuffled == old @is_shuffled }
  claim @rafts.numbers.size == @strips.size
  claim every index, strip in @strips { not (strip.is_dated and @rafts.is_joined(index)) }
  claim every method { keeps_rafts_rigid(old self, self) }
  claim every method except [join] { joins_nothing(old @rafts, @rafts) }

// While two strips share a raft, each band keeps its distance from every band of both.
pub spec fn keeps_rafts_rigid(before: Puzzle, after: Puzzle) -> Bool {
  after.strips.size == before.strips.size and every a in 0..before.strips.size {
    every b in 0..before.strips.size {
      if after.rafts.is_joined(a) and after.rafts.are_together(a, b) {
        keeps_distances(
          before.strips[a].placement,
          before.strips[b].placement,
          after.strips[a].placement,
          after.strips[b].placement,
        )
      }
    }
  }
}

spec fn keeps_distances(a: Placement, b: Placement, new_a: Placement, new_b: Placement) -> Bool {
  every i in 0..a.band_count {
    every j in 0..b.band_count {
      (new_a.year_of(i) - new_b.year_of(j)).abs() == (a.year_of(i) - b.year_of(j)).abs()
    }
  }
}

// The first shell was collected alive, so it starts the record.
pub fn Puzzle.new(shells: [Shell], is_shuffled: Bool = false) -> Puzzle {
  claim result.shells() == shells and not result.is_storm_revealed
  claim every index, strip in result.strips {
    if index == 0 { strip.is_dated } else { strip.is_untouched() }
  }

  claim result.is_shuffled == is_shuffled and result.starts_by_lane()
  claim every index in 1..shells.size {
    spec at = result.strips[index].placement
    at.start == min(lanes.fresh_starts(shells, is_shuffled)[index], century - at.band_count)
  }

  claim never panics

  starts = lanes.fresh_starts(shells, is_shuffled)
  var strips = List<Strip>()
  for i, shell in shells {
    invariant every done, strip in strips {
      done == 0 or strip.placement.start == min(starts[done], century - strip.placement.band_count)
    }

    strips.push(if i == 0 { Strip.dated(shell) } else { Strip.loose(shell, starts[i]) })
  }

  proof lanes.fresh_strips_lie_in_fresh_order(strips, shells, is_shuffled)
  Puzzle { strips, rafts: Rafts(List<Int?>.filled(shells.size, none)), is_shuffled }
}

// The strips' indexes from the top of the bench down.
pub fn Puzzle.bench_order(self) -> List<Int> {
  // A shell that was left off the bench could never be dated.
  claim is_permutation(result, range_list(0, @strips.size))
  claim if result.first() is some(top) { @strips[top].is_dated }

  lanes.order(@strips, @is_shuffled)
}

// Where a loose strip starts depends on its lane alone, so it can't give away the strip's turn.
pub spec fn Puzzle.starts_by_lane(self) -> Bool {
  every loose_lane, start in [11, 6, 14, 9, 4, 12, 7] {
    if @bench_order().get(1 + loose_lane) is some(index) {
      at = @strips[index].placement
      at.start == min(start, century - at.band_count)
    }
  }
}

// Picks up a game that was saved.
pub fn Puzzle.resumed(
  take strips: List<Strip>,
  raft_numbers: [Int?],
  is_shuffled: Bool,
  hints_used: Int,
  is_storm_revealed: Bool,
) -> Puzzle {
  require raft_numbers.size == strips.size
  proved require if strips.first() is some(living) { living.is_dated }
  claim result.strips == strips and result.hints_used == max(hints_used, 0)
  claim result.is_shuffled == is_shuffled
  claim result.is_storm_revealed == (is_storm_revealed and result.is_complete())
  claim if every index, strip in strips { raft_numbers[index] is none or not strip.is_dated } {
    result.rafts == Rafts(raft_numbers)
  }

  // A damaged save can put a dated strip in a raft.
  rafts =
    Rafts(List.filled_by(strips.size, i => if strips[i].is_dated { none } else { raft_numbers[i] }))
  var puzzle = Puzzle { strips, rafts, is_shuffled, hints_used: max(hints_used, 0) }
  if is_storm_revealed { puzzle.reveal_storm() }
  puzzle
}

pub spec fn Puzzle.shells(self) -> [Shell] { @strips.map(strip => strip.shell) }

pub fn Puzzle.dated(self) -> List<Strip> { @strips.filter(strip => strip.is_dated) }

pub fn Puzzle.record(self) -> Series {
  // Each year is the average of the dated shells that have a band in it. Loose ones play no part.
  spec dated_series =
    @strips.filter(strip => strip.is_dated).map(strip => strip.shell.series(strip.placement))
  claim never panics
  claim result.size == century
  claim every year, growth in result { growth == matching.average_in(year, dated_series) }

  matching.combine(@dated().map(strip => strip.series()), century)
}

// A strip's growth, or its whole raft's if it's in one.
pub fn Puzzle.raft_series(self, index: Int) -> Series {
  require 0 <= index < @strips.size
  spec all =
    @rafts.members(index).map(member => @strips[member].shell.series(@strips[member].placement))
  claim result.size == century
  claim every year, growth in result { growth == matching.average_in(year, all) }

  matching.combine(@rafts.members(index).map(member => @strips[member].series()), century)
}

pub fn Puzzle.can_compare(self, index: Int, target: Int) -> Bool {
  require 0 <= index < @strips.size and 0 <= target < @strips.size

  not (@strips[index].is_dated or @strips[target].is_dated or @rafts.are_together(index, target))
}

// Returns whether they were joined. The true years play no part, so a lucky match joins too.
pub fn Puzzle.join(edit self, index: Int, target: Int) -> Bool {
  require 0 <= index < @strips.size and 0 <= target < @strips.size
  spec was = old self
  spec overlap = was.strips[index].overlap(was.raft_series(target))
  spec are_loose = not was.strips[index].is_dated and not was.strips[target].is_dated
  claim result
    == (are_loose
      and not was.rafts.are_together(index, target)
      and overlap.years >= 12
      and overlap.score >= 75)
  claim if result { are_merged(index, target, was.rafts, @rafts) } else { identical(self, was) }
  claim @strips == was.strips and @hints_used == was.hints_used

  if not @can_compare(index, target) { return false }
  if @strips[index].overlap(@raft_series(target)).verdict() != :convincing { return false }
  @rafts.join(index, target)
  true
}

pub fn Puzzle.take_out(edit self, index: Int) {
  require 0 <= index < @strips.size
  claim is_taken_out(index, old @rafts, @rafts)
  claim @strips == old @strips and @hints_used == old @hints_used

  @rafts.take_out(index)
}

// The first and last years of a strip, or of its whole raft if it's in one.
pub fn Puzzle.span(self, index: Int) -> (Int, Int) {
  require 0 <= index < @strips.size
  claim every other, strip in @strips {
    if @rafts.are_together(index, other) {
      result.0 <= strip.placement.start and strip.placement.last_year() <= result.1
    }
  }

  claim any other, strip in @strips {
    @rafts.are_together(index, other) and strip.placement.start == result.0
  }

  claim any other, strip in @strips {
    @rafts.are_together(index, other) and strip.placement.last_year() == result.1
  }

  var first = @strips[index].placement.start, last = @strips[index].placement.last_year()
  for other, strip in @strips {
    if not @rafts.are_together(index, other) { continue }
    first = min(first, strip.placement.start)
    last = max(last, strip.placement.last_year())
  }

  (first, last)
}

// Slides a strip and its raft. They all stop when one reaches an end of the century.
pub fn Puzzle.slide(edit self, index: Int, years: Int) {
  require 0 <= index < @strips.size
  spec was = old self
  spec ends = was.span(index)
  spec moved = max(-ends.0, min(years, century - 1 - ends.1))
  claim every other, strip in was.strips {
    if @rafts.are_together(index, other) and not strip.is_dated {
      spec at = @strips[other].placement
      at == strip.placement.slid_to(at.start) and at.start == strip.placement.start + moved
    }
  }

  claim moves_only_raft(index, was, self)

  (first, last) = @span(index)
  distance = years.clamp(-first, century - 1 - last)
  for other, edit strip in @strips {
    if @rafts.are_together(index, other) {
      strip.place(strip.placement.slid_to(strip.placement.start + distance))
    }
  }
}

// Turns a strip and its raft end for end, within the years that they span.
pub fn Puzzle.flip(edit self, index: Int) {
  require 0 <= index < @strips.size
  spec was = old self
  spec ends = was.span(index)
  claim every other, strip in was.strips {
    if @rafts.are_together(index, other) and not strip.is_dated {
      @strips[other].placement == strip.placement.flipped_within(ends.0, ends.1)
    }
  }

  claim moves_only_raft(index, was, self)

  (first, last) = @span(index)
  for other, edit strip in @strips {
    if @rafts.are_together(index, other) {
      strip.place(strip.placement.flipped_within(first, last))
    }
  }

  // Every band is mirrored about the same year, so none changes its distance from another.
  prove every other, strip in was.strips {
    if @rafts.are_together(index, other) and not strip.is_dated {
      every band in 0..strip.placement.band_count {
        @strips[other].placement.year_of(band) == first + last - strip.placement.year_of(band)
      }
    } else {
      identical(@strips[other], strip)
    }
  }
}

spec fn moves_only_raft(index: Int, before: Puzzle, after: Puzzle) -> Bool {
  require 0 <= index < before.strips.size

  after.rafts == before.rafts
    and after.hints_used == before.hints_used
    and after.is_storm_revealed == before.is_storm_revealed
    and every other, strip in before.strips {
      before.rafts.are_together(index, other) or after.strips[other] == strip
    }
}

// A strip that's in a raft can't be placed by itself, and is left as it is.
pub fn Puzzle.place(edit self, index: Int, placement: Placement) {
  require 0 <= index < @strips.size
  spec was = old @strips[index]
  claim if old @rafts.is_joined(index) {
    identical(self, old self)
  } else if not was.is_dated and placement.band_count == was.placement.band_count {
    @strips[index].placement == placement
  }

  claim changes_only(index, old self, self) and @rafts == old @rafts

  if not @rafts.is_joined(index) { @strips[index].place(placement) }
}

// How a loose strip lay on the fresh bench, whichever lane it's in now.
fn Puzzle.fresh_placement(self, index: Int) -> Placement {
  require 0 < index < @strips.size
  claim result == Puzzle(@shells(), is_shuffled: @is_shuffled).strips[index].placement

  starts = lanes.fresh_starts(@strips.map(strip => strip.shell), @is_shuffled)
  Placement(@strips[index].placement.band_count, starts[index])
}

pub fn Puzzle.can_put_back(self, index: Int) -> Bool {
  require 0 <= index < @strips.size
  spec fresh = Puzzle(@shells(), is_shuffled: @is_shuffled).strips[index]
  claim result == (not @strips[index].is_dated and @strips[index].placement != fresh.placement)

  strip = @strips[index]
  not strip.is_dated and strip.placement != @fresh_placement(index)
}

// A strip that's in a raft has to leave it, since the others mustn't move.
pub fn Puzzle.put_back(edit self, index: Int) {
  require 0 <= index < @strips.size
  spec was = old self
  spec fresh = Puzzle(was.shells(), is_shuffled: was.is_shuffled).strips[index]
  claim if not was.strips[index].is_dated {
    @strips[index].is_untouched() and every band in 0..fresh.placement.band_count {
      @strips[index].placement.year_of(band) == fresh.placement.year_of(band)
    }
  }

  claim changes_only(index, was, self) and @record() == was.record()
  claim if was.can_put_back(index) {
    is_taken_out(index, was.rafts, @rafts)
  } else {
    identical(self, was)
  }

  if not @can_put_back(index) { return }
  placement = @fresh_placement(index)
  @take_out(index)
  @place(index, placement)
}

pub fn Puzzle.would_accept(self, index: Int) -> Bool {
  require 0 <= index < @strips.size

  strip = @strips[index]
  strip.overlap(@record()).verdict() == :convincing
    and strip.shell.wrong_bands(strip.placement).is_empty()
}

pub fn Puzzle.date(edit self, index: Int) {
  require 0 <= index < @strips.size
  spec was = old @strips[index]
  spec overlap = matching.compare(was.shell.series(was.placement), old @record())
  claim succeeds
    == (overlap.years >= 12 and overlap.score >= 75 and was.shell.is_right(was.placement))
  claim succeeds == old @would_accept(index)
  claim if succeeds { @strips[index].is_dated } else { identical(self, old self) }
  claim @strips[index].placement == was.placement
  claim changes_only(index, old self, self)
  claim if succeeds { is_taken_out(index, old @rafts, @rafts) }

  record = @record()
  @strips[index].date(record)
  @rafts.take_out(index)
}

spec fn changes_only(index: Int, before: Puzzle, after: Puzzle) -> Bool {
  after.strips.size == before.strips.size
    and after.hints_used == before.hints_used
    and after.is_storm_revealed == before.is_storm_revealed
    and every other, strip in before.strips { other == index or after.strips[other] == strip }
}

// A damaged save can hold any count, and Hint still has to work.
pub fn Puzzle.count_hint(edit self) {
  claim never panics
  claim @hints_used == min(old @hints_used + 1, Int.max_value())

  if @hints_used < Int.max_value() { @hints_used += 1 }
}

pub fn Puzzle.reveal_storm(edit self) {
  claim @is_storm_revealed == @is_complete() and @strips == old @strips

  @is_storm_revealed = @is_complete()
}

// Returns whether the guess was right.
pub fn Puzzle.guess_storm(edit self, year: Int) -> Bool {
  claim result == (@is_complete() and history.storm_year(@strips) == year)
  claim if result { @storm() == year } else { identical(self, old self) }

  is_right = @is_complete() and history.storm_year(@strips) == year
  if is_right { @reveal_storm() }
  is_right
}

pub fn Puzzle.can_be_dated(self, index: Int) -> Bool {
  require 0 <= index < @strips.size
  claim never panics

  @strips[index].shell.convinces(@record())
}

// On a fair reef, this shell can always be dated.
pub fn Puzzle.newest_loose(self) -> Int? { @strips.find_where(strip => not strip.is_dated) }

pub fn Puzzle.is_complete(self) -> Bool {
  claim result == every strip in @strips { strip.is_dated }

  @newest_loose() is none
}

// Whether the player has added to the record or has a raft, and hasn't yet seen the ending.
pub fn Puzzle.is_under_way(self) -> Bool {
  claim result
    == (not @is_storm_revealed
      and any index in 1..@strips.size { @strips[index].is_dated or @rafts.is_joined(index) })

  has_raft = @rafts.numbers.any(number => number is not none)
  (@dated().size > 1 or has_raft) and not @is_storm_revealed
}

// The year of the storm, which stays hidden until the end.
pub fn Puzzle.storm(self) -> Int? {
  claim if result is not none {
    every strip in @strips { strip.is_dated }
  }

  // Once it's revealed, it's shown if there was one.
  claim (result is not none)
    == (@is_storm_revealed and any year in 0..century { history.is_storm(year, @strips) })
  claim if result is some(year) { history.is_storm(year, @strips) }

  if @is_storm_revealed and @is_complete() { history.storm_year(@strips) } else { none }
}
