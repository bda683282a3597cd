import ./samples { sample }
import ./saving { SavedReef }
import ./sites { Site }

test "only dated shells are in the record" {
  var puzzle = Puzzle([sample(80, 99), sample(72, 95)])
  puzzle.place(1, puzzle.strips[1].shell.truth)
  expect puzzle.record().find_where(year => year is not none) == 80
  expect puzzle.newest_loose() == 1

  puzzle.date(1)
  expect puzzle.record().find_where(year => year is not none) == 72
  expect puzzle.is_complete()
}

test "dating a shell leaves the others alone, even one that lies in its true place" {
  var puzzle = Puzzle([sample(80, 99), sample(72, 95), sample(70, 93)])
  for index in [1, 2] { puzzle.place(index, puzzle.strips[index].shell.truth) }
  before = copy puzzle
  puzzle.date(2)
  expect puzzle.strips[..2] == before.strips[..2] and puzzle.strips[2].is_dated
}

test "the storm can't be asked for early, and is shown once it's guessed at the end" {
  var puzzle = Puzzle([sample(80, 99, scars: [85, 88]), sample(72, 95, scars: [88])])
  puzzle.place(1, puzzle.strips[1].shell.truth)
  puzzle.reveal_storm()
  expect not puzzle.guess_storm(88)
  puzzle.date(1)
  expect not puzzle.guess_storm(85)
  expect puzzle.storm() is none
  expect puzzle.guess_storm(88)
  expect puzzle.storm() == 88
}

// Two loose strips that match, five years before their true places.
fn lined_up(last_year: Int = 90) -> Puzzle {
  var puzzle = Puzzle([sample(80, 99), sample(75, 95), sample(70, last_year)])
  for index in [1, 2] {
    truth = puzzle.strips[index].shell.truth
    puzzle.place(index, truth.slid_to(truth.start - 5))
  }

  puzzle
}

test "it takes 12 shared years to join" {
  shared = each(11, 12)
  var puzzle = lined_up(last_year: 74 + shared)
  expect puzzle.join(1, 2) == (shared == 12)
  expect puzzle.rafts.is_joined(2) == (shared == 12)
}

test "a strip joins neither itself nor a dated one, however well they match" {
  var puzzle = lined_up()
  puzzle.place(1, puzzle.strips[1].shell.truth)
  (index, target) = each((1, 1), (1, 0), (0, 1))
  expect not puzzle.join(index, target)
}

test "a joined strip can't be placed by itself until it's taken out" {
  var puzzle = lined_up()
  expect puzzle.join(1, 2)
  puzzle.place(1, puzzle.strips[1].shell.truth)
  puzzle.take_out(1)
  expect puzzle == lined_up()
}

fn spans(puzzle: Puzzle) -> List<(Int, Int)> {
  puzzle.strips.map(strip => (strip.placement.start, strip.placement.last_year()))
}

test "a raft stops at either end of the century, and flips within its own years" {
  index = each(1, 2)
  var puzzle = lined_up(last_year: 88)
  expect puzzle.join(1, 2)
  puzzle.slide(index, Int.max_value())
  expect spans(puzzle) == [(80, 99), (79, 99), (74, 92)]
  puzzle.slide(index, -100)
  expect spans(puzzle) == [(80, 99), (5, 25), (0, 18)]
  puzzle.flip(index)
  expect spans(puzzle) == [(80, 99), (0, 20), (7, 25)]
}

test "a strip is put back as the fresh reef had it, whichever shells have been dated since" {
  site = each(Site.lagoon, Site.pass, Site.wall)
  fresh = SavedReef { site, seed: each(1..4) }.restore()
  var puzzle = copy fresh
  for next in 1..site.shell_count {
    before = copy puzzle
    for index in next..site.shell_count {
      expect not puzzle.can_put_back(index)
      puzzle.place(index, puzzle.strips[index].placement.flipped().with_gap(5).slid_to(50))
      puzzle.put_back(index)
      expect puzzle.strips[index] == fresh.strips[index] and puzzle == before
    }

    puzzle.place(next, puzzle.strips[next].shell.truth)
    puzzle.date(next)
    expect not puzzle.can_put_back(next)
  }
}

test "a joined strip is put back by itself, and leaves its raft" {
  var puzzle = lined_up()
  expect puzzle.join(1, 2)
  puzzle.put_back(1)
  expect spans(puzzle) == [(80, 99), (11, 31), (65, 85)]
  expect puzzle.rafts.numbers == [none, none, none]
}
