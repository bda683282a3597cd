// Decides whether a reef that was invented at random makes a fair puzzle.
part proofs/fairness

import ./history
import ./matching { Series, compare }
import ./placement { century }
import ./puzzle { Puzzle }
import ./shell { Shell, true_record }
import ./strip { Strip }

// The shells are in order from the newest, which is dated from the start.
pub fn is_fair(shells: [Shell]) -> Bool {
  claim if result {
    every i in 1..shells.size { always_convinces(shells[i], shells[..i], shells[i + 1..]) }
  }

  if not shells.all(shell => shows_its_youth(shell)) { return false }
  for i in 1..shells.size {
    record = true_record(shells[..i])
    if not (leaves_a_clue(shells[i], record) and gaps_are_sharp(shells[i], record)) { return false }
  }

  // This is much the slowest check, so it waits until the others have passed.
  for i in 1..shells.size {
    if not always_convinces(shells[i], shells[..i], shells[i + 1..]) { return false }
  }

  true
}

// Whatever has been dated so far, and wherever the loose strips lie, there's a way forward.
pub proof fn a_fair_reef_has_no_dead_end(puzzle: Puzzle, index: Int) {
  require is_fair(puzzle.shells()) and puzzle.newest_loose() == index
  claim puzzle.can_be_dated(index)

  (strips, shells) = (puzzle.strips, puzzle.shells())
  prove index > 0
  prove shells_of(strips[index + 1..]) == shells[index + 1..]
  covers_any_older_dates(shells[index], shells[..index], strips[index + 1..])
  newer_shells_are_all_dated(strips, index)
  dated_strips_lie_true(strips)
  prove every year in 0..century {
    puzzle.record()[year] == true_record(dated_shells(strips))[year]
  }

  prove puzzle.record() == true_record(dated_shells(strips))
  prove shells[index] == strips[index].shell
  prove shells[index].convinces(true_record(shells[..index] + dated_shells(strips[index + 1..])))
  prove shells[index].convinces(true_record(dated_shells(strips)))
  equal_records_convince_alike(shells[index], true_record(dated_shells(strips)), puzzle.record())
}

// The page tells the player that a shell's tall end is its young end, so that has to be so.
fn shows_its_youth(shell: Shell) -> Bool {
  widths = if shell.truth.is_flipped { shell.widths.reversed() } else { shell.widths }
  third = widths.size / 3
  widths[..third].sum() > widths[widths.size - third..].sum()
}

// Before it has its gaps, the shell's newest end is in step for long enough to be noticed.
fn leaves_a_clue(shell: Shell, record: Series) -> Bool {
  gapless = shell.truth.without_gaps()
  compare(shell.series(gapless), record).longest_run.length >= matching.telling_run
}

// Moving a gap away from its true year lowers the score, so the score leads the player to it.
fn gaps_are_sharp(shell: Shell, record: Series) -> Bool {
  best = shell.score(shell.truth, record)
  for index, gap in shell.truth.gaps {
    for other in 1..shell.widths.size {
      moved = shell.truth.with_gap_moved(index, other)
      if other != gap and shell.score(moved, record) >= best { return false }
    }
  }

  true
}

// Whichever of the older shells the player has also dated, this one convinces in its true place.
// So no order of play is a dead end.
fn always_convinces(shell: Shell, dated: [Shell], older: [Shell]) -> Bool {
  if older.is_empty() { return shell.convinces(true_record(dated)) }

  always_convinces(shell, dated, older[1..])
    and always_convinces(shell, dated + older[..1], older[1..])
}
