test "any saved numbers restore to a puzzle, which then saves and restores exactly" (
  strips: List<SavedStrip>,
  hints_used: Int,
  is_storm_revealed: Bool,
) {
  puzzle = SavedReef { site: :lagoon, strips, hints_used, is_storm_revealed }.restore()
  expect SavedReef(:lagoon, 1, puzzle).restore() == puzzle
}

test "a damaged count of hints is never negative, and doesn't stop the next hint" {
  (hints_used, expected) = each((-5, 1), (Int.max_value(), Int.max_value()))
  var puzzle = SavedReef { site: :lagoon, hints_used }.restore()
  puzzle.count_hint()
  expect puzzle.hints_used == expected
}

// The page wrote this before a save had `pushed_sides`. Fathom is loose, with its gap in place.
const older_save = `{"reefs":[{"site":"lagoon","seed":1,"strips":[`
  + `{"start":58,"is_flipped":false,"gaps":[],"is_dated":true},`
  + `{"start":44,"is_flipped":false,"gaps":[],"is_dated":true},`
  + `{"start":28,"is_flipped":true,"gaps":[],"is_dated":true},`
  + `{"start":15,"is_flipped":false,"gaps":[21],"is_dated":false},`
  + `{"start":9,"is_flipped":false,"gaps":[],"is_dated":false}`
  + `],"hints_used":0,"is_storm_revealed":false}]}`

test "an older save still opens, and removing a gap from it holds the newer side still" {
  puzzle = json.decode<Saved>(older_save).reef_at(:lagoon).restore()
  fathom = puzzle.strips[3].placement
  expect puzzle.dated().size == 3 and fathom.start == 15 and fathom.gaps == [21]
  expect fathom.with_gap_undone(0).last_year() == fathom.last_year()
}

test "an older save opens with no raft" {
  puzzle = json.decode<Saved>(older_save).reef_at(:lagoon).restore()
  expect puzzle.rafts.numbers == [none, none, none, none, none]
}

test "a damaged save puts no dated strip in a raft, and makes no raft of one" {
  var saved = json.decode<Saved>(older_save).reef_at(:lagoon)
  for edit strip in saved.strips { strip.raft = 1 }
  expect saved.restore().rafts.numbers == [none, none, none, 1, 1]
  saved.strips[4].raft = 2
  expect saved.restore().rafts.numbers == [none, none, none, none, none]
}
