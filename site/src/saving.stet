// What's kept in the browser. The shells themselves aren't, since a seed grows them again.
import json { Json }
import ./puzzle { Puzzle }
import ./reef
import ./sites { Site }
import ./strip { Strip }

pub data SavedStrip { start: Int, is_flipped: Bool, gaps: List<Int>, is_dated: Bool }
pub SavedStrip is Json

pub data SavedReef {
  site: Site,
  seed: Int = 1,
  strips: List<SavedStrip> = [],
  hints_used: Int = 0,
  is_storm_revealed: Bool = false,
}

pub SavedReef is Json

// There's at most one reef for each site, and the one that was played last comes last.
pub data Saved { reefs: List<SavedReef> = [] }
pub Saved is Json

pub fn Saved.last_site(self) -> Site { @reefs.last()?.site else :lagoon }

pub fn Saved.reef_at(self, site: Site) -> SavedReef {
  @reefs.first_where(saved => saved.site == site) else SavedReef { site }
}

pub fn Saved.keep(edit self, latest: SavedReef) {
  @reefs.retain(saved => saved.site != latest.site)
  @reefs.push(latest)
}

pub fn SavedReef.new(site: Site, seed: Int, puzzle: Puzzle) -> SavedReef {
  strips = puzzle.strips.map(strip => SavedStrip {
    start: strip.placement.start,
    is_flipped: strip.placement.is_flipped,
    gaps: strip.placement.gaps,
    is_dated: strip.is_dated,
  })

  SavedReef {
    site,
    seed,
    strips,
    hints_used: puzzle.hints_used,
    is_storm_revealed: puzzle.is_storm_revealed,
  }
}

pub fn SavedReef.restore(self) -> Puzzle {
  var strips = Puzzle(reef.generate(@site, @seed)).strips
  for index, edit strip in strips {
    if @strips.get(index) is some(saved) { saved.apply(edit strip) }
  }

  Puzzle.resumed(strips, @hints_used, @is_storm_revealed)
}

// This makes the same moves as a player, so damaged numbers can't break a strip's rules.
fn SavedStrip.apply(self, edit strip: Strip) {
  if @is_dated {
    strip = Strip.dated(strip.shell)
    return
  }

  var placement = if @is_flipped { strip.placement.flipped() } else { strip.placement }
  for gap in @gaps { placement = placement.with_gap(gap) }
  strip.place(placement.slid_to(@start))
}
