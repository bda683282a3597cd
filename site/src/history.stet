// Reads the reef's history from its dated strips.
import ./growth { Growth }
import ./placement { century }
import ./strip { Strip }

pub fn alive_in(year: Int, strips: [Strip]) -> Int { strips.count(strip => was_alive(strip, year)) }

fn was_alive(strip: Strip, year: Int) -> Bool {
  // A clam lived from its earliest band to its latest, including any year that it skipped.
  spec ends = (strip.placement.year_of(0), strip.placement.year_of(strip.placement.band_count - 1))
  claim result == (min(ends.0, ends.1) <= year <= max(ends.0, ends.1))

  strip.placement.start <= year <= strip.placement.last_year()
}

// Each year in which any clam was scarred, in order.
pub fn scarred_years(strips: [Strip]) -> List<Int> {
  claim every year in 0..century {
    result.has(year) == any strip in strips { has_scar(strip, year) }
  }

  List
    .filled_by(century, year => year)
    .filter(year => strips.any(strip => strip.is_scarred_in(year)))
}

spec fn has_scar(strip: Strip, year: Int) -> Bool {
  any band in strip.shell.scarred_bands { strip.placement.year_of(band) == year }
}

// A bite scars one clam, but a storm scars all that are alive. It takes two to tell which it was.
pub fn is_storm(year: Int, strips: [Strip]) -> Bool {
  spec spares_none = every strip in strips {
    if was_alive(strip, year) { has_scar(strip, year) }
  }

  claim result == (spares_none and strips.count(strip => was_alive(strip, year)) >= 2)

  alive_in(year, strips) >= 2
    and strips.all(strip => strip.is_scarred_in(year) or not was_alive(strip, year))
}

pub fn storm_year(strips: [Strip]) -> Int? {
  claim (result is none) == every year in 0..century { not is_storm(year, strips) }
  claim if result is some(year) { 0 <= year < century and is_storm(year, strips) }

  // It's always among the years that the player may pick.
  claim if result is some(year) { scarred_years(strips).has(year) }

  // The year that's named is never one that a clam came through unharmed.
  claim if result is some(year) {
    every strip in strips {
      if was_alive(strip, year) { strip.is_scarred_in(year) }
    }
  }

  for year in 0..century {
    if is_storm(year, strips) { return year }
  }

  none
}

// Which years were storms depends only on the shells, and not on the moves that dated them.
pub proof fn dated_strips_agree(year: Int, these: [Strip], those: [Strip]) {
  require these.size == those.size
  require every i, strip in these {
    strip.is_dated and those[i].is_dated and strip.shell == those[i].shell
  }

  claim is_storm(year, these) == is_storm(year, those)

  prove every i, strip in these { was_alive(strip, year) == was_alive(those[i], year) }
}

// In a tie, these two give the earlier year.
pub fn best_year(record: [Growth?]) -> Int? {
  record.find(try record.filter_map(year => year).max())
}

pub fn leanest_year(record: [Growth?]) -> Int? {
  record.find(try record.filter_map(year => year).min())
}
