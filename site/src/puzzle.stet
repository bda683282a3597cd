import ./history
import ./matching { Series }
import ./placement { century }
import ./shell { Shell }
import ./strip { Strip }

// One reef's strips, from the newest shell to the oldest.
pub data Puzzle { strips: List<Strip>, hints_used: Int = 0, is_storm_revealed: Bool = false }

// The first shell was collected alive, so it starts the record.
pub fn Puzzle.new(shells: [Shell]) -> Puzzle {
  var strips = List<Strip>()
  for i, shell in shells {
    // The loose ones are scattered near the old end of the bench, clear of the record.
    strips.push(if i == 0 { Strip.dated(shell) } else { Strip.loose(shell, 3 + i * 8 % 13) })
  }

  Puzzle { strips }
}

pub fn Puzzle.dated(self) -> List<Strip> { @strips.filter(strip => strip.is_dated) }

pub fn Puzzle.record(self) -> Series {
  // Each year is the average of the dated shells that have a band in it. Loose ones play no part.
  spec dated_series =
    @strips.filter(strip => strip.is_dated).map(strip => strip.shell.series(strip.placement))
  claim result.size == century
  claim every year, growth in result { growth == matching.average_in(year, dated_series) }

  matching.combine(@dated().map(strip => strip.series()), century)
}

pub fn Puzzle.date(edit self, index: Int) {
  record = @record()
  @strips[index].date(record)
}

// The newest loose shell always overlaps the record by enough to be dated.
pub fn Puzzle.newest_loose(self) -> Int? { @strips.find_where(strip => not strip.is_dated) }

pub fn Puzzle.is_complete(self) -> Bool { @newest_loose() is none }

// The year of the storm, which stays hidden until the end.
pub fn Puzzle.storm(self) -> Int? {
  claim if result is not none {
    every strip in @strips { strip.is_dated }
  }

  if @is_storm_revealed and @is_complete() { history.storm_year(@strips) } else { none }
}

// The strips' indexes from the top of the bench down. The dated ones come first, as a staircase.
// Names are given at random, so sorting the loose ones by name hides which of them comes next.
pub fn Puzzle.bench_order(self, is_shuffled: Bool) -> List<Int> {
  List.filled_by(@strips.size, index => index).sorted_by(index => {
    is_loose = not @strips[index].is_dated
    (is_loose, if is_loose and is_shuffled { @strips[index].shell.name[..] } else { "" })
  })
}
