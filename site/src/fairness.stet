// Decides whether a reef that was invented at random makes a fair puzzle.
part proofs/fairness

import ./history
import ./matching { Series, compare }
import ./placement { century }
import ./puzzle { Puzzle }
import ./shell { Shell, true_record }
import ./strip { Strip }

// The shells are in order from the newest, which is dated from the start.
pub fn is_fair(shells: [Shell]) -> Bool {
  claim if result {
    every i in 1..shells.size { always_convinces(shells[i], shells[..i], shells[i + 1..]) }
  }

  claim if result { has_one_storm(shells) and covers_the_century(shells) }

  if not shells.all(shell => shows_its_youth(shell)) { return false }
  for i in 1..shells.size {
    record = true_record(shells[..i])
    if not (leaves_a_clue(shells[i], record) and gaps_are_sharp(shells[i], record)) { return false }
  }

  // This is much the slowest check, so it waits until the others have passed.
  for i in 1..shells.size {
    if not always_convinces(shells[i], shells[..i], shells[i + 1..]) { return false }
  }

  // Every proposal is meant to pass these, so they come last of all.
  has_one_storm(shells) and covers_the_century(shells)
}

// Whatever has been dated so far, and wherever the loose strips lie, there's a way forward.
pub proof fn a_fair_reef_has_no_dead_end(puzzle: Puzzle, index: Int) {
  require is_fair(puzzle.shells()) and puzzle.newest_loose() == index
  claim puzzle.can_be_dated(index)

  (strips, shells) = (puzzle.strips, puzzle.shells())
  covers_any_older_dates(shells[index], shells[..index], strips[index + 1..])
  newer_shells_are_all_dated(strips, index)
  convincing_shell_can_be_dated(puzzle, index)
}

// Once every shell is dated, the record has every year, and the storm's question has one answer.
pub proof fn a_fair_reef_ends_well(puzzle: Puzzle) {
  require is_fair(puzzle.shells()) and puzzle.is_complete()
  claim every year in puzzle.record() { year is not none }
  claim history.storm_year(puzzle.strips) is some(storm)
    and every year in 0..century { history.is_storm(year, puzzle.strips) == (year == storm) }
  claim if puzzle.is_storm_revealed { puzzle.storm() is not none }

  record_is_true(puzzle)
  prove identical(dated_shells(puzzle.strips), puzzle.shells())
  prove every year in 0..century {
    history.is_storm(year, puzzle.strips) == history.is_storm(year, all_dated(puzzle.shells()))
  } by {
    history.dated_strips_agree(year, puzzle.strips, all_dated(puzzle.shells()))
  }
}

fn has_one_storm(shells: [Shell]) -> Bool {
  claim if result {
    history.storm_year(all_dated(shells)) is some(storm)
      and every year in 0..century { history.is_storm(year, all_dated(shells)) == (year == storm) }
  }

  strips = all_dated(shells)
  storm = history.storm_year(strips) else return false
  for year in 0..century {
    if year != storm and history.is_storm(year, strips) { return false }
  }

  true
}

fn all_dated(shells: [Shell]) -> List<Strip> { shells.map(shell => Strip.dated(shell)) }

fn covers_the_century(shells: [Shell]) -> Bool {
  claim result == every year in true_record(shells) { year is not none }

  true_record(shells).all(year => year is not none)
}

// The page tells the player that a shell's tall end is its young end, so that has to be so.
fn shows_its_youth(shell: Shell) -> Bool {
  widths = if shell.truth.is_flipped { shell.widths.reversed() } else { shell.widths }
  third = widths.size / 3
  widths[..third].sum() > widths[widths.size - third..].sum()
}

// Before it has its gaps, the shell's newest end is in step for long enough to be noticed.
fn leaves_a_clue(shell: Shell, record: Series) -> Bool {
  gapless = shell.truth.without_gaps()
  compare(shell.series(gapless), record).longest_run.length >= matching.telling_run
}

// Moving a gap away from its true year lowers the score, so the score leads the player to it.
fn gaps_are_sharp(shell: Shell, record: Series) -> Bool {
  best = shell.score(shell.truth, record)
  for index, gap in shell.truth.gaps {
    for other in 1..shell.widths.size {
      moved = shell.truth.with_gap_moved(index, other)
      if other != gap and shell.score(moved, record) >= best { return false }
    }
  }

  true
}

// Whichever of the older shells the player has also dated, this one convinces in its true place.
// So no order of play is a dead end.
fn always_convinces(shell: Shell, dated: [Shell], older: [Shell]) -> Bool {
  if older.is_empty() { return shell.convinces(true_record(dated)) }

  always_convinces(shell, dated, older[1..])
    and always_convinces(shell, dated + older[..1], older[1..])
}
