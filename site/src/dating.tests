import ./reef

test "of two strips that would both be accepted, the topmost goes first" {
  var puzzle = Puzzle(reef.generate(:wall, 1), is_shuffled: true)
  for index in 1..8 { puzzle.place(index, puzzle.strips[index].shell.truth) }
  for index in 2..8 { expect puzzle.join(index, 1) }

  // This dates them one by one, and looks down the whole bench again after each.
  var by_hand = copy puzzle, expected: List<Int> = [1]
  by_hand.date(1)
  for _ in 2..8 {
    for index in by_hand.bench_order(true) {
      if by_hand.strips[index].is_dated { continue }
      by_hand.date(index) catch _ { continue }
      expected.push(index)
      break
    }
  }

  order = puzzle.bench_order(true)
  outcome = date_with_raft(edit puzzle, 1, order)
  expect outcome.dated == expected and puzzle == by_hand and puzzle.is_complete()
  expect expected != expected.sorted()
}
