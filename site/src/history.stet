// Reads the reef's history from its dated strips.
import ./placement { century }
import ./strip { Strip }

pub fn alive_in(year: Int, strips: [Strip]) -> Int { strips.count(strip => was_alive(strip, year)) }

fn was_alive(strip: Strip, year: Int) -> Bool {
  strip.placement.start <= year <= strip.placement.last_year()
}

// Each year in which any clam was scarred, in order.
pub fn scarred_years(strips: [Strip]) -> List<Int> {
  List
    .filled_by(century, year => year)
    .filter(year => strips.any(strip => strip.is_scarred_in(year)))
}

// A bite scars one clam, but a storm scars all that are alive. It takes two to tell which it was.
fn is_storm(year: Int, strips: [Strip]) -> Bool {
  alive_in(year, strips) >= 2
    and strips.all(strip => strip.is_scarred_in(year) or not was_alive(strip, year))
}

pub fn storm_year(strips: [Strip]) -> Int? {
  claim (result is none) == every year in 0..century { not is_storm(year, strips) }

  // The year that's named is never one that a clam came through unharmed.
  claim if result is some(year) {
    every strip in strips {
      if was_alive(strip, year) { strip.is_scarred_in(year) }
    }
  }

  for year in 0..century {
    if is_storm(year, strips) { return year }
  }

  none
}

// In a tie, these two give the earlier year.
pub fn best_year(record: [Int?]) -> Int? { record.find(try record.filter_map(year => year).max()) }

pub fn leanest_year(record: [Int?]) -> Int? {
  record.find(try record.filter_map(year => year).min())
}
