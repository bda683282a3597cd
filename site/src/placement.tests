// Draws the first ten years of a slice of four bands, with a dot for a year that has none.
fn picture(placement: Placement) -> Text {
  years = placement.lay_out([1, 2, 3, 4])
  years[..10].map(year => if year is some(band) { "{band}" } else { "." }).join("")
}

expect picture(Placement(4, 3)) == "...1234..."
expect picture(Placement(4, 3).slid_to(5)) == ".....1234."
expect picture(Placement(4, 3).flipped()) == "...4321..."
expect picture(Placement(4, 3).with_gap(1)) == "..1.234..."
expect picture(Placement(4, 3).with_gap(1).flipped()) == "..432.1..."
expect picture(Placement(4, 3).with_gap(1).with_gap_moved(0, 3)) == "..123.4..."
expect picture(Placement(4, 3).with_gap(3).with_gap(1).with_gap_undone(0)) == "..1.234..."

test "a slice stops at both ends of the century" {
  expect picture(Placement(4, 3).slid_to(-9)) == "1234......"
  expect picture(Placement(4, 0).with_gap(2)) == "12.34....."
  expect Placement(4, 3).with_gap(2).slid_to(500).last_year() == 99
}

test "a gap stays inside its slice" {
  expect picture(Placement(4, 3).with_gap(0)) == "..1.234..."
  expect picture(Placement(4, 3).with_gap(2).with_gap_moved(0, 9)) == "..123.4..."
}

test "two gaps can lie side by side, and a third is refused" {
  twice = Placement(4, 3).with_gap(2).with_gap(2)
  expect picture(twice) == ".12..34..."
  expect (twice.year_of_gap(0), twice.year_of_gap(1)) == (3, 4)
  expect twice.with_gap(1) == twice
}

test "a gap closes from the side that it pushed, whatever was done in between" {
  twice = Placement(4, 3).with_gap(3, pushing: :right).with_gap(1, pushing: :left)
  expect picture(twice) == "..1.23.4.."
  expect picture(twice.with_gap_undone(0)) == "..1.234..."
  expect picture(twice.with_gap_undone(0).with_gap_undone(0)) == "...1234..."
  expect picture(twice.slid_to(0).with_gap_undone(1)) == ".123.4...."
  expect picture(twice.flipped().with_gap_undone(0)) == "...432.1.."
}
