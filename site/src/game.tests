import test_tabs { open_blank_tab, open_tab }
import ./player { date_nacre_and_ripple, slide_to, text, years }

with test_tabs

test "dates, slides, flips and gaps all outlast a reload" {
  tab = open_tab("/")
  date_nacre_and_ripple(tab)
  for key in ["f", "g", ",", "right"] { tab.press(key) }
  before = text(tab, ".lanes, .progress, .gauge")
  tab.reload()
  expect text(tab, ".lanes, .progress, .gauge") == before
  expect text(tab, ".progress") == "72 of 100 years"
}

test "two tabs keep each other's work" {
  first = open_tab("/")
  second = open_tab("/")
  slide_to(first, 1971)
  first.click("Add to record")
  second.click("Slide later")
  first.reload()
  expect text(first, ".progress") == "56 of 100 years" and years(first, "Ripple") == "1934–1973"
}

test "the game can be played when its storage is damaged and full" {
  tab = open_blank_tab()
  tab.store(:local, "clamshells", "[oops")
  tab.set_storage_full(true)
  tab.visit("/")
  date_nacre_and_ripple(tab)
  expect text(tab, ".progress") == "72 of 100 years"
}
