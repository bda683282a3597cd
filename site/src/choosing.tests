// The chosen strip only changes when the player chooses another, a shell is dated, a hint names
// another, or a reef is opened.
import test_tabs { BrowserTab, css, open_tab, wait }
import ./player { compare_with, current_knob, grip, put, reading, slide_to, text, years }
import ./pointing { hold, open_screen, pixels }

with test_tabs

// Takes a finger through these offsets, across and down.
fn swipe(tab: BrowserTab, handle: Str, offsets: [(F64, F64)]) {
  held = hold(tab, handle, pointer: :finger)
  for (across, down) in offsets { held.move(across, down: down) }
  held.let_go()
  wait(100ms)
}

fn scrolled(tab: BrowserTab) -> F64 { -tab.bounding_box(css("main")).y }

test "a swipe that starts on another strip keeps the comparison, and a drag chooses that strip" {
  set_time_limit(120s)
  tab = open_screen(390, 844)
  tab.tap("The Outer Wall")
  compare_with(tab, "Sable")
  swipe(tab, grip("Drift"), [(0.0, -150.0)])
  expect scrolled(tab) > 100.0 and text(tab, ".chosen b") == "Barnaby"
  expect reading(tab) == "1 | No match Barnaby shares 24 years with Sable"
  expect years(tab, "Drift") == "1876–1905"

  swipe(tab, grip("Drift"), [(pixels(tab, 5.0), 0.0)])
  expect text(tab, ".chosen b") == "Drift" and years(tab, "Drift") == "1881–1910"
  expect text(tab, ".headline") == "No overlap Drift shares 0 years with the record"
}

// All that the page says, which gap the tools work on, and where the chosen strip lies.
fn standing(tab: BrowserTab) -> Text {
  gap = tab.attribute(current_knob, "aria-label") else panic("it has a gap")
  "{text(tab, ".lanes, .dock")} {gap} {tab.attribute(css(".trace"), "d") else ""}"
}

test "a swipe that scrolls changes nothing, wherever it starts and however it wanders" {
  set_time_limit(120s)
  is_joined = each(false, true)
  tab = open_screen(390, 844)
  tab.tap("The Outer Wall")
  put(tab, "Drift", 1885, gaps: [1906, 1912])
  compare_with(tab, if is_joined { "Sable" } else { "Luna" })
  tab.press("a")
  expect tab.count(css(".notice")) == 1 and tab.is_enabled("Take out") == is_joined

  before = standing(tab)
  for target in [grip("Barnaby"), grip("Drift"), "Gap 1"] {
    // The last of these slides a strip by two years before the browser takes it for a scroll.
    for (first, second) in [(0.0, 0.0), (0.0, 70.0), (12.0, 12.0)] {
      swipe(tab, target, [(first, 0.0), (second, -150.0)])
      expect text(tab, ".chosen b") == "Drift" and scrolled(tab) > 100.0 and standing(tab) == before
      tab.scroll_by(css(".dock"), 0.0, -2000.0)
      wait(100ms)
    }
  }
}

test "a finger that has only just come down has chosen nothing yet" {
  tab = open_screen(390, 844)
  held = hold(tab, grip("Ripple"), pointer: :finger)
  expect text(tab, ".chosen b") == "Nacre"
  held.let_go()
  expect text(tab, ".chosen b") == "Ripple"
}

test "up and down go round the loose strips" {
  tab = open_tab("/")
  tab.press("up")
  expect text(tab, ".chosen b") == "Sable"
  tab.press("down")
  tab.press("down")
  expect text(tab, ".chosen b") == "Ripple"
}

test "a move in another tab doesn't change which strip the keys move" {
  (tab, other) = (open_tab("/"), open_tab("/"))
  tab.focus(grip("Sable"))
  slide_to(other, 1971)
  tab.press("right")
  expect years(tab, "Nacre") == "1971–2008" and years(tab, "Sable") == "1937–1972"
}

test "the keys move whichever strip was chosen last, and stop at the century's end" {
  tab = open_tab("/")
  tab.focus(grip("Sable"))
  tab.press("shift+left")
  expect years(tab, "Sable") == "1927–1962" and years(tab, "Nacre") == "1938–1975"
}
