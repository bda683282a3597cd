import test_tabs { BrowserTab, css, open_tab }
import ../player { lanes, slide_to, text }
import ../pointing { pixels }

with test_tabs

// The height of the nth band that's drawn in a picture, counting from 1.
fn peak(tab: BrowserTab, picture: Str, nth: Int) -> Text {
  outline = tab.attribute(css("{picture} g:nth-of-type({nth}) .band"), "d") else ""
  outline.split(' ').list()[2]
}

test "a slice is drawn from its real widths, and the other way round once it's flipped" {
  tab = open_tab("/")

  // Nacre's first band is 2854 wide and its last is 3330, where 5200 would be 44 high.
  expect (peak(tab, ".chosen .slice", 1), peak(tab, ".chosen .slice", 38)) == ("24.1", "28.2")
  tab.click("Flip")
  expect (peak(tab, ".chosen .slice", 1), peak(tab, ".chosen .slice", 38)) == ("28.2", "24.1")
  expect text(tab, ".chosen .title") == "Nacre 115 cm · 1938–1975?"
}

test "the record is drawn from the average of the dated shells" {
  tab = open_tab("/")

  // In 1985, Barnaby's growth was 97 and Nacre's was 81.
  expect peak(tab, ".record", 1) == "48.5"
  slide_to(tab, 1971)
  tab.click("Add to record")
  expect peak(tab, ".record", 15) == "44.5"

  // 1971 was lean, at 71, and 1972 was good, at 140.
  expect tab.attribute(css(".record g:nth-of-type(1) .band"), "fill") == "oklch(50% 26% 258)"
  expect tab.attribute(css(".record g:nth-of-type(2) .band"), "fill") == "oklch(92% 12% 120)"
}

test "the axis, the record and the strips line up" {
  tab = open_tab("/")
  left = tab.bounding_box(lanes).x
  label = tab.bounding_box(css(".axis span", text: "1990"))
  expect (label.x + label.width / 2.0 - left).is_near(pixels(tab, 63.5), 1.0)
  for picture in [".record", ".dated"] {
    first_band = tab.bounding_box(css("{picture} g:nth-of-type(1) .band"))
    expect (first_band.x - left).is_near(pixels(tab, 58.0), 1.0)
  }
}
