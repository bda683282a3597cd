import ./samples { sample }

test "only dated shells are in the record" {
  var puzzle = Puzzle([sample(80, 99), sample(72, 95)])
  puzzle.strips[1].place(puzzle.strips[1].shell.truth)
  expect puzzle.record().find_where(year => year is not none) == 80
  expect puzzle.newest_loose() == 1

  puzzle.date(1)
  expect puzzle.record().find_where(year => year is not none) == 72
  expect puzzle.is_complete()
}
