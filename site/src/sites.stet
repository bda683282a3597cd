// The three reefs, from the easiest to the hardest.
import json { Json }
import ./placement { century }

pub table Site | title: Str       | collected: Int | shell_count: Size | skipped_years: Size {
  lagoon       | "Lantern Lagoon" | 2026           | 5                 | 1
  pass         | "Turtle Pass"    | 1994           | 6                 | 3
  wall         | "The Outer Wall" | 1961           | 8                 | 7
}

pub Site is Json

// The first site teaches the game, so its shells come in the order that they're needed.
pub fn Site.is_shuffled(self) -> Bool { self != :lagoon }

// The century ends in the year when the site's one living clam was collected.
pub fn Site.calendar_year(self, year: Int) -> Int { @collected - (century - 1) + year }

pub fn Site.span_text(self, first: Int, last: Int) -> Text {
  "{@calendar_year(first)}–{@calendar_year(last)}"
}

expect Site.lagoon.span_text(0, 99) == "1927–2026"
