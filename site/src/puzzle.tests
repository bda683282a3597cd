import ./samples { sample }

test "only dated shells are in the record" {
  var puzzle = Puzzle([sample(80, 99), sample(72, 95)])
  puzzle.place(1, puzzle.strips[1].shell.truth)
  expect puzzle.record().find_where(year => year is not none) == 80
  expect puzzle.newest_loose() == 1

  puzzle.date(1)
  expect puzzle.record().find_where(year => year is not none) == 72
  expect puzzle.is_complete()
}

test "dating a shell leaves the others alone, even one that lies in its true place" {
  var puzzle = Puzzle([sample(80, 99), sample(72, 95), sample(70, 93)])
  for index in [1, 2] { puzzle.place(index, puzzle.strips[index].shell.truth) }
  before = copy puzzle
  puzzle.date(2)
  expect puzzle.strips[..2] == before.strips[..2] and puzzle.strips[2].is_dated
}
