test "any saved numbers restore to a puzzle, which then saves and restores exactly" (
  strips: List<SavedStrip>,
) {
  puzzle = SavedReef { site: :lagoon, strips, hints_used: 3 }.restore()
  expect SavedReef(:lagoon, 1, puzzle).restore() == puzzle
}
