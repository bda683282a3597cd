import ./reef
import ./samples { sample }
import ./shell { true_record }

fn record_from(first: Int) -> Series { true_record([sample(first, 99)]) }

test "a large clam is dated against a small one, and then stays put" {
  var strip = Strip.loose(sample(72, 95, size: 900), 72)
  strip.date(record_from(78))
  strip.place(strip.placement.slid_to(3))
  expect strip.is_dated and strip.placement.start == 72
}

test "a strip that's a year out doesn't convince" {
  var strip = Strip.loose(sample(72, 95), 73)
  expect strip.date(record_from(78)) fails Refusal.unconvincing
}

test "even the true place isn't accepted on an overlap of eleven years" {
  var strip = Strip.loose(sample(72, 95), 72)
  expect strip.date(record_from(85)) fails Refusal.unconvincing
  strip.date(record_from(84))
  expect strip.is_dated
}

test "a gap that's one band out is nearly right" {
  shell = sample(72, 97, skipped: 89)
  var strip = Strip.loose(shell, 0)
  strip.place(shell.truth.with_gap_moved(0, 16))
  expect strip.date(record_from(74)) fails Refusal.nearly(1)
}

test "a strip that only lacks its gap is nearly right, and isn't sent somewhere else" {
  shells = reef.generate(:lagoon, 55)
  truth = shells[3].truth
  var strip = Strip.loose(shells[3], truth.start)
  expect truth.band_count == 36 and truth.gaps == [23]
  expect strip.date(true_record(shells[..3])) fails Refusal.nearly(13)
}

test "a refusal counts the wrong bands that lie beyond the record too" {
  // With no gap for the year 79, the seven bands before it are a year late.
  var strip = Strip.loose(sample(72, 97, skipped: 79), 73)
  expect strip.date(record_from(79)) fails Refusal.nearly(7)
}

test "a stray gap where there's no record yet is told apart" {
  var strip = Strip.loose(sample(72, 95), 72)
  strip.place(strip.placement.with_gap(2))
  expect strip.date(record_from(78)) fails Refusal.wrong_beyond_record
}

test "a perfect likeness from other years is a coincidence" {
  shell = sample(72, 95)
  var strip = Strip.loose(Shell { ..shell, truth: shell.truth.slid_to(10) }, 72)
  expect strip.date(record_from(78)) fails Refusal.coincidence
}

test "a new gap leaves the matching side where it was" {
  shell = sample(72, 97, skipped: 86)

  // Without its gap, the older side matches from 72 and the newer side from 73.
  gapped = Strip.loose(shell, each(72, 73)).with_new_gap(record_from(74))
  expect (gapped.start, gapped.last_year()) == (72, 97)
}

test "a new gap opens as usual when the strip ends in a year that the record skipped" {
  record = true_record([sample(72, 99, skipped: 93)])

  // They share 21 years, so 10 of the 24 bands go to the gap's right.
  expect Strip.loose(sample(70, 93), 70).with_new_gap(record).gaps == [14]
}

test "only a gap before the record's first year is closed from the older side, whichever it pushed" {
  record = record_from(78)
  var strip = Strip.loose(sample(72, 95), 0)
  for (gap_year, start) in [(77, 72), (78, 71)] {
    strip.place(Placement(24, 71).with_gap(gap_year - 71, pushing: :right))
    expect strip.overlap(record).verdict() == :convincing
    expect strip.with_gap_removed_by_player(0, record).start == start
  }
}
