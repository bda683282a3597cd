// Ties the checks in fairness.stet, which are on shells, to the strips of a game in progress.
part of fairness

spec fn shells_of(strips: [Strip]) -> [Shell] { strips.map(strip => strip.shell) }

spec fn dated_shells(strips: [Strip]) -> [Shell] {
  shells_of(strips.filter(strip => strip.is_dated))
}

proof fn covers_any_older_dates(shell: Shell, dated: [Shell], older: [Strip]) {
  require dated.size + older.size <= Size.max_items()
  require always_convinces(shell, dated, shells_of(older))
  claim shell.convinces(true_record(dated + dated_shells(older)))

  if older.first() is some(first) {
    prove shells_of(older)[1..] == shells_of(older[1..])
    prove shells_of(older)[..1] == [first.shell]
    if first.is_dated {
      covers_any_older_dates(shell, dated + [first.shell], older[1..])
      prove dated + dated_shells(older) == dated + [first.shell] + dated_shells(older[1..])
    } else {
      covers_any_older_dates(shell, dated, older[1..])
    }
  }
}

proof fn newer_shells_are_all_dated(strips: [Strip], index: Int) {
  require strips.find_where(strip => not strip.is_dated) == index
  claim dated_shells(strips) == shells_of(strips)[..index] + dated_shells(strips[index + 1..])

  if index > 0 { newer_shells_are_all_dated(strips[1..], index - 1) }
}

proof fn record_is_true(puzzle: Puzzle) {
  claim puzzle.record() == true_record(dated_shells(puzzle.strips))

  dated_strips_lie_true(puzzle.strips)
}

proof fn dated_strips_lie_true(strips: [Strip]) {
  claim strips.filter(strip => strip.is_dated).map(strip => strip.series())
    == dated_shells(strips).map(shell => shell.series(shell.truth))

  prove every strip in strips {
    if strip.is_dated { strip.series() == strip.shell.series(strip.shell.truth) }
  }
}

proof fn convincing_shell_can_be_dated(puzzle: Puzzle, index: Int) {
  require 0 <= index < puzzle.strips.size
  require puzzle.strips[index].shell.convinces(true_record(dated_shells(puzzle.strips)))
  claim puzzle.can_be_dated(index)

  record_is_true(puzzle)
}
