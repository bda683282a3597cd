// The scores here were worked out from the shells' widths, with Python's `statistics.correlation`.
import test_tabs { css, open_tab }
import ../player { reading, slide_to, text }

with test_tabs

test "the score follows the strip, and only convinces in one place" {
  tab = open_tab("/")
  expect text(tab, ".headline") == "No overlap Nacre shares 0 years with the record"
  slide_to(tab, 1972)
  expect reading(tab) == "-8 | No match Nacre shares 25 years with the record"
  tab.click("Slide earlier")
  expect reading(tab) == "88 | Convincing Nacre shares 24 years with the record"
  expect tab.attribute(css(".filled"), "stroke-dasharray") == "88 200"
  tab.click("Flip")
  expect text(tab, ".gauge") == "-17"
  expect tab.attribute(css(".filled"), "stroke-dasharray") == "0 200"
}

test "a short overlap gets no score" {
  tab = open_tab("/")
  slide_to(tab, 1958)
  expect text(tab, ".headline") == "Too short to tell Nacre shares 11 years with the record"
  expect text(tab, ".chosen .overlap, .gauge") == "only 11 years with the record | –"
  tab.click("Slide later")
  expect text(tab, ".gauge") != "–"
}

test "the line over the record is the chosen strip's relative growth" {
  tab = open_tab("/")
  slide_to(tab, 1971)

  // Nacre's growth begins with 71 and 140, and ends with 109.
  line = tab.attribute(css(".trace"), "d") else ""
  expect line.starts_with("M534 48.5L546 14.0") and line.ends_with("L978 29.5")
  tab.press("f")
  flipped = tab.attribute(css(".trace"), "d") else ""
  expect flipped.starts_with("M534 29.5") and flipped.ends_with("L966 14.0L978 48.5")
}
