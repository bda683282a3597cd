import random
import ./reef
import ./sites { Site }

test "hints finish any reef, in any order, however its strips were left" {
  seed = each(0..8)
  var rng = random.new(seed)
  var puzzle = Puzzle(reef.generate(each(Site.lagoon, Site.pass, Site.wall), seed))
  for edit strip in puzzle.strips {
    strip.place(strip.placement.slid_to(rng.below(100)).with_gap(rng.below(30)))
    if rng.chance(0.5) { strip.place(strip.placement.flipped()) }
  }

  var order = List.filled_by(puzzle.strips.size, index => index)
  for _ in 1..puzzle.strips.size {
    rng.shuffle(edit order)
    first = order.first_where(index => not puzzle.strips[index].is_dated) else panic("one is loose")
    index = follow_four_hints(edit puzzle, first)
    expect hint_for(puzzle, index) == :ready
    puzzle.date(index)
  }

  expect puzzle.is_complete()
}

fn follow_four_hints(edit puzzle: Puzzle, first: Int) -> Int {
  var index = first
  for _ in 0..4 {
    match hint_for(puzzle, index) {
      :try_another(other) => index = other
      :flip(to) | :slide(to) | :mend_gaps(to) => puzzle.strips[index].place(to)
      :ready => break
    }
  }

  index
}
