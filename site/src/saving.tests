test "any saved numbers restore to a puzzle, which then saves and restores exactly" (
  strips: List<SavedStrip>,
  hints_used: Int,
  is_storm_revealed: Bool,
) {
  puzzle = SavedReef { site: :lagoon, strips, hints_used, is_storm_revealed }.restore()
  expect SavedReef(:lagoon, 1, puzzle).restore() == puzzle
}

test "a damaged count of hints is never negative, and doesn't stop the next hint" {
  (hints_used, expected) = each((-5, 1), (Int.max_value(), Int.max_value()))
  var puzzle = SavedReef { site: :lagoon, hints_used }.restore()
  puzzle.count_hint()
  expect puzzle.hints_used == expected
}
