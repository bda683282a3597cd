import test_tabs { BrowserTab, css, open_tab }
import ../player { compare_with, grip, picker, put, reading, slide_to, targets, text, years }

with test_tabs

fn target(tab: BrowserTab) -> Text { text(tab, ".target").replace("Compare with", "").trim() }

test "the record and the other loose strips are offered in the bench's order, and C goes round" {
  tab = open_tab("/")
  tab.click("Turtle Pass")
  tab.focus(grip("Nacre"))
  expect targets(tab) == "The record | Fathom | Indigo | Opal | Wobble"
  for name in ["Fathom", "Indigo", "Opal", "Wobble", "The record", "Fathom"] {
    tab.press("c")
    expect target(tab) == name
  }
}

test "the dial, the words and the guides follow the target" {
  tab = open_tab("/")
  tab.press_in(grip("Ripple"), "f")
  put(tab, "Nacre", 1974)
  compare_with(tab, "Ripple")
  expect text(tab, ".advice")
    == "Drag Nacre along Ripple, and compare it with another slice if it fits nowhere."
  slide_to(tab, 1971)
  expect text(tab, ".chosen .overlap") == "scores 88 with the record, 24 years"
  slide_to(tab, 1949)
  expect reading(tab) == "90 | Convincing Nacre shares 24 years with Ripple"
  expect text(tab, ".advice") == "The good and lean years line up. Join Nacre to Ripple."
  expect tab.count(css(".ribbon .band")) == 40 and tab.count(css(".run")) == 1

  compare_with(tab, "The record")
  expect tab.count(css(".ribbon .band")) == 42 and tab.count(css(".run")) == 0
}

test "a strip only points toward the record while that's its target" {
  tab = open_tab("/")
  expect text(tab, ".cue") == "drag me →"
  tab.press("c")
  expect tab.count(css(".cue")) == 0
}

test "a new gap opens in the middle of the overlap, at whichever end the target lies" {
  (name, other) = each(("Nacre", "Ripple"), ("Ripple", "Nacre"))
  tab = open_tab("/")
  tab.press_in(grip("Ripple"), "f")
  put(tab, "Nacre", 1949)
  tab.focus(grip(name))
  compare_with(tab, other)
  tab.press("g")

  // They share Nacre's first 24 bands, which are the last 24 of Ripple's 40.
  expect tab.attribute("Gap 1", "aria-valuenow") == if name == "Nacre" { "12" } else { "28" }
}

test "choosing another strip, a hint or opening a reef goes back to the record" {
  tab = open_tab("/")
  compare_with(tab, "Fathom")
  tab.focus(grip("Nacre"))
  for key in ["right", "f", "g", "x"] { tab.press(key) }
  expect target(tab) == "Fathom"
  tab.click(each(grip("Ripple"), "Hint", "Turtle Pass", "New shells"))
  expect target(tab) == "The record"
}

test "the keys that pick a target don't also choose or move a strip" {
  tab = open_tab("/")
  before = tab.attribute(css(".trace"), "d")
  tab.press_in(picker, "down")
  for key in ["down", "right", "f", "enter"] { tab.press(key) }
  expect target(tab) == "Fathom" and tab.attribute(css(".trace"), "d") == before

  // Once it's picked, the game has its keys back.
  for key in ["right", "c"] { tab.press(key) }
  expect years(tab, "Nacre") == "1939–1976" and target(tab) == "Sable"
}

test "a move in another tab keeps the target, unless it's no longer on offer" {
  (tab, other) = (open_tab("/"), open_tab("/"))
  tab.focus(grip("Sable"))
  compare_with(tab, "Nacre")
  slide_to(other, 1971)
  expect target(tab) == "Nacre"
  other.press("a")
  expect target(tab) == "The record"
}
