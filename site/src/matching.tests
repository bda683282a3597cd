const pattern: List<Int> = [80, 130, 95, 60, 140, 100, 120, 70, 150, 55, 110, 90, 65, 135]

fn known(values: [Int]) -> Series { values.map(value => some(Growth(value))) }

fn score(a: [Int], b: [Int]) -> Int { compare(known(a), known(b)).score }

expect score([1, 2, 3], [10, 20, 30]) == 100
expect score([1, 2, 3], [3, 2, 1]) == -100
expect score([1, 2, 3], [1, 3, 2]) == 50
expect score([1, 2, 3, 4], [1, 3, 2, 4]) == 80
expect score([5, 5, 5], [1, 3, 2]) == 0

test "a perfect match only convinces from twelve years on" {
  years = each(0..=14)
  series = known(pattern[..years])
  expected: Verdict = if years == 0 {
    :apart
  } else if years < 12 {
    :too_short
  } else {
    :convincing
  }

  expect compare(series, series).verdict() == expected
}

test "a gap doesn't count toward the overlap, and ends a run" {
  var gapped = known(pattern[..12])
  gapped[4] = none
  overlap = compare(gapped, known(pattern[..12]))
  expect overlap == Overlap { years: 11, score: 100, longest_run: Run { start: 5, length: 7 } }
  expect overlap.verdict() == :too_short
}

test "a shell that's missing its gap is promising, though its score is low" {
  skipped = [100] + pattern[..6] + pattern[7..]
  overlap = compare(known(skipped), known(pattern))
  expect overlap.score < 55 and overlap.verdict() == :promising
  expect overlap.longest_run == Run { start: 7, length: 7 }
}

test "a backward slice is no match" {
  expect compare(known(pattern.reversed()), known(pattern)).verdict() == :poor
}

test "the record averages whichever shells have each year" {
  all: List<Series> = [[80, 100, none, none], [none, 120, 60, none], [none, 140, 70, none]]
  expected: Series = [80, 120, 65, none]
  expect combine(all, 4) == expected
}

test "an average drops its fraction, and a record of no shells is empty" {
  all: List<Series> = [[80, 0], [81, none], [81, 99]]
  expected: Series = [80, 49]
  expect combine(all, 2) == expected
  expect combine([], 2).all(year => year is none)
}

type Agreements = List<Bool> where it.size <= 100

test "the run is the first of the longest stretches that are in step" (agreements: Agreements) {
  drawn = agreements.map(agrees => if agrees { "#" } else { " " }).join("")
  length = drawn.words().list().map(stretch => stretch.size).max() else 0
  start = drawn.find_bytes("#".repeat(length)) else panic("that stretch is in it")
  steady = known(agreements.map(_ => 100))
  other = known(agreements.map(agrees => if agrees { 116 } else { 83 }))
  expect compare(steady, other).longest_run == Run { start, length }
}
