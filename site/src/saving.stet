// What's kept in the browser. The shells themselves aren't, since a seed grows them again.
import json { Json }
import ./fairness
import ./placement { Side, century, max_gaps }
import ./puzzle { Puzzle }
import ./rafts { Rafts }
import ./reef
import ./sites { Site }
import ./strip { Strip }
import ./shell

pub data SavedStrip {
  start: Int,
  is_flipped: Bool,
  gaps: List<Int>,
  is_dated: Bool,
  // Older saves don't have these.
  pushed_sides: List<Side> = [],
  raft: Int? = none,
}

pub SavedStrip is Json

pub data SavedReef {
  site: Site,
  seed: Int = 1,
  strips: List<SavedStrip> = [],
  hints_used: Int = 0,
  is_storm_revealed: Bool = false,
}

pub SavedReef is Json

// There's at most one reef for each site, and the one that was played last comes last.
pub data Saved { reefs: List<SavedReef> = [] }
pub Saved is Json

pub fn Saved.last_site(self) -> Site { @reefs.last()?.site else :lagoon }

pub fn Saved.reef_at(self, site: Site) -> SavedReef {
  @reefs.first_where(saved => saved.site == site) else SavedReef { site }
}

pub fn Saved.keep(edit self, latest: SavedReef) {
  claim @reef_at(latest.site) == latest and @last_site() == latest.site
  claim every site: Site { site == latest.site or @reef_at(site) == old @reef_at(site) }

  @reefs.retain(saved => saved.site != latest.site)
  @reefs.push(latest)
}

pub fn SavedReef.new(site: Site, seed: Int, puzzle: Puzzle) -> SavedReef {
  claim result.site == site and result.seed == seed

  strips = List.filled_by(puzzle.strips.size, index => {
    strip = puzzle.strips[index]
    SavedStrip {
      start: strip.placement.start,
      is_flipped: strip.placement.is_flipped,
      gaps: strip.placement.gaps,
      is_dated: strip.is_dated,
      pushed_sides: strip.placement.pushed_sides,
      raft: puzzle.rafts.numbers[index],
    }
  })

  SavedReef {
    site,
    seed,
    strips,
    hints_used: puzzle.hints_used,
    is_storm_revealed: puzzle.is_storm_revealed,
  }
}

pub fn SavedReef.restore(self) -> Puzzle {
  // Whatever was saved, the shells are the seed's, and so are fair.
  claim result.shells() == reef.generate(@site, @seed) and fairness.is_fair(result.shells())

  claim result.is_shuffled == @site.is_shuffled()
  claim if @strips.is_empty() { result.starts_by_lane() }

  // This carries the claims below over to the page.
  claim result == @replayed_on(reef.generate(@site, @seed))

  @replayed_on(reef.generate(@site, @seed))
}

fn SavedReef.replayed_on(self, shells: [shell.Shell]) -> Puzzle {
  claim result.shells() == shells and result.is_shuffled == @site.is_shuffled()

  // A fresh reef is the bench that strips are put back to.
  claim if @strips.is_empty() {
    result.strips == Puzzle(shells, is_shuffled: @site.is_shuffled()).strips
  }

  claim if @strips.is_empty() { result.starts_by_lane() }
  claim if @strips.size == shells.size and every index, saved in @strips {
    saved.raft is none or not result.strips[index].is_dated
  } {
    result.rafts == Rafts(@strips.map(saved => saved.raft))
  }

  claim result.is_storm_revealed == (@is_storm_revealed and result.is_complete())
  claim if @hints_used >= 0 { result.hints_used == @hints_used }
  claim every index in 1..result.strips.size {
    spec strip = result.strips[index]
    if @strips.get(index) is some(saved) { saved.is_restored_as(strip) } else { not strip.is_dated }
  }

  opened = Puzzle(shells, is_shuffled: @site.is_shuffled())
  spec fresh = opened
  var strips = opened.strips
  for index, edit strip in strips {
    if @strips.get(index) is some(saved) { saved.apply(edit strip) }
  }

  raft_numbers = List.filled_by(strips.size, index => @strips.get(index)?.raft)
  resumed =
    Puzzle.resumed(strips, raft_numbers, opened.is_shuffled, @hints_used, @is_storm_revealed)

  // With nothing to replay, the lanes are the fresh bench's.
  prove if @strips.is_empty() { identical(resumed.strips, fresh.strips) }
  prove if @strips.is_empty() { resumed.bench_order() == fresh.bench_order() }

  resumed
}

// This makes the same moves as a player, so damaged numbers can't break a strip's rules.
fn SavedStrip.apply(self, edit strip: Strip) {
  spec was = old strip
  claim strip.shell == was.shell and if was.is_dated { strip.is_dated }
  claim if was.is_untouched() { @is_restored_as(strip) }

  if @is_dated {
    strip = Strip.dated(strip.shell)
    return
  }

  var placement = if @is_flipped { strip.placement.flipped() } else { strip.placement }
  for gap in @gaps { placement = placement.with_gap(gap) }
  strip.place(placement.slid_to(@start).with_pushed_sides(@pushed_sides))
}

spec fn SavedStrip.is_restored_as(self, strip: Strip) -> Bool {
  at = strip.placement
  is_possible = @gaps.size <= max_gaps
    and 0 <= @start <= century - at.band_count - @gaps.size
    and every gap in @gaps { 0 < gap < at.band_count }
  strip.is_dated == @is_dated
    and if is_possible and not @is_dated {
      at.start == @start
        and at.is_flipped == @is_flipped
        and at.gaps == @gaps
        and if @pushed_sides.size == @gaps.size { at.pushed_sides == @pushed_sides }
    }
}

// A game comes back from its save with the same shells dated, and every band in the same year. A
// loose strip comes back whole, so no move can tell that the game was saved.
pub proof fn a_save_loses_no_work(site: Site, seed: Int, before: Puzzle) {
  spec after = SavedReef(site, seed, before).replayed_on(before.shells())
  claim after.shells() == before.shells() and after.is_storm_revealed == before.is_storm_revealed
  claim after.hints_used == before.hints_used
  claim after.rafts == before.rafts
  claim every index, was in before.strips {
    spec now = after.strips[index]
    now.is_dated == was.is_dated and every band in 0..was.placement.band_count {
      now.placement.year_of(band) == was.placement.year_of(band)
    }
  }

  claim every index, was in before.strips { was.is_dated or after.strips[index] == was }
}
