import ./samples { sample }

test "only dated shells are in the record" {
  var puzzle = Puzzle([sample(80, 99), sample(72, 95)])
  puzzle.place(1, puzzle.strips[1].shell.truth)
  expect puzzle.record().find_where(year => year is not none) == 80
  expect puzzle.newest_loose() == 1

  puzzle.date(1)
  expect puzzle.record().find_where(year => year is not none) == 72
  expect puzzle.is_complete()
}

test "dating a shell leaves the others alone, even one that lies in its true place" {
  var puzzle = Puzzle([sample(80, 99), sample(72, 95), sample(70, 93)])
  for index in [1, 2] { puzzle.place(index, puzzle.strips[index].shell.truth) }
  before = copy puzzle
  puzzle.date(2)
  expect puzzle.strips[..2] == before.strips[..2] and puzzle.strips[2].is_dated
}

test "the storm can't be asked for early, and is shown once it's guessed at the end" {
  var puzzle = Puzzle([sample(80, 99, scars: [85, 88]), sample(72, 95, scars: [88])])
  puzzle.place(1, puzzle.strips[1].shell.truth)
  puzzle.reveal_storm()
  expect not puzzle.guess_storm(88)
  puzzle.date(1)
  expect not puzzle.guess_storm(85)
  expect puzzle.storm() is none
  expect puzzle.guess_storm(88)
  expect puzzle.storm() == 88
}
