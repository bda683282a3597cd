import random
import ./reef
import ./samples { sample }
import ./sites { Site }

test "hints finish any reef, in any order, however its strips were left or joined" {
  seed = each(0..8)
  var rng = random.new(seed)
  var puzzle = Puzzle(reef.generate(each(Site.lagoon, Site.pass, Site.wall), seed))
  for index in 0..puzzle.strips.size {
    puzzle.place(
      index,
      puzzle.strips[index].placement.slid_to(rng.below(100)).with_gap(rng.below(30)),
    )
    if rng.chance(0.5) {
      puzzle.place(index, puzzle.strips[index].placement.flipped())
    }
  }

  if each(false, true) {
    raft_numbers = puzzle.strips.map(_ => some(rng.below(3)))
    puzzle = Puzzle.resumed(puzzle.strips, raft_numbers, 0, false)
  }

  var order = List.filled_by(puzzle.strips.size, index => index)
  for _ in 1..puzzle.strips.size {
    rng.shuffle(edit order)
    first = order.first_where(index => not puzzle.strips[index].is_dated) else panic("one is loose")
    index = follow_four_hints(edit puzzle, first)
    expect hint_for(puzzle, index) == :ready
    puzzle.date(index)
  }

  expect puzzle.is_complete()
}

fn follow_four_hints(edit puzzle: Puzzle, first: Int) -> Int {
  var index = first
  for _ in 0..4 {
    if follow(edit puzzle, index) is :try_another(other) { index = other }
  }

  index
}

test "a slide keeps just the one gap that's right, whatever the other is" {
  shell = sample(72, 97, skipped: 89)
  var puzzle = Puzzle([sample(74, 99), shell])
  (first, second) = each((17, 5), (5, 17), (17, 20), (17, 17))
  gapped = puzzle.strips[1].placement.with_gap(first).with_gap(second)
  puzzle.place(1, gapped.slid_to(each(0, 99)))
  :slide(to, gaps_removed) = hint_for(puzzle, 1) else panic("it lies in the wrong years")
  expect to.start == 72 and to.gaps == [17] and gaps_removed == 1
}
