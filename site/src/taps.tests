// A tap or a click acts on what was under it when it began.
import test_tabs { BoundingBox, BrowserTab, css, wait }
import ./player { all_years, date_the_lagoon, grip, open_great_raft, text, years }
import ./pointing { Pointer, middle, open_screen, scroll_to_bottom, tap_at }
import ./sites { Site }

with test_tabs

test "on a short screen, two taps on one spot slide the strip twice" {
  (width, height, pointer) = each((844, 390, Pointer.finger), (640, 400, Pointer.mouse))
  tab = open_screen(width, height, pointer: pointer)
  scroll_to_bottom(tab)
  spot = middle(tab.bounding_box("Slide later"))
  tap_at(tab, spot, pointer: pointer)
  wait(1s)
  tap_at(tab, spot, pointer: pointer)
  expect text(tab, ".chosen b") == "Nacre" and years(tab, "Nacre") == "1940–1977"
  expect years(tab, "Sable") == "1936–1971"
}

test "a tap chooses the strip that's tapped, and moves none" {
  set_time_limit(120s)
  (width, height, site, is_scrolled, name) = each(
    (844, 390, Site.lagoon, true, "Fathom"),
    (1024, 690, Site.lagoon, false, "Ripple"),
    (375, 553, Site.wall, true, "Drift"),
  )

  tab = open_screen(width, height)
  if site != :lagoon { tab.tap(site.title) }
  if is_scrolled { scroll_to_bottom(tab) }
  before = all_years(tab)
  tap_at(tab, middle(tab.bounding_box(grip(name))))
  expect text(tab, ".chosen b") == name and all_years(tab) == before
}

test "on a short screen, a tap on a year is answered where it can be read" {
  set_time_limit(120s)
  tab = open_screen(844, 390)
  date_the_lagoon(tab)
  scroll_to_bottom(tab)
  tap_at(tab, middle(tab.bounding_box("1975")))
  expect text(tab, ".advice")
    == "Only Nacre was scarred in 1975, while 2 neighbors grew on unharmed. That was just a bite."
  answer = tab.bounding_box(css(".advice"))
  expect answer.y >= 0.0 and answer.y + answer.height <= 390.0
}

// The tools lie below the bench on the first three, float over it on the next four, and have room
// to spare on the last.
fn each_screen() -> (Int, Int, Pointer) {
  each(
    (844, 390, Pointer.finger),
    (320, 450, Pointer.finger),
    (640, 400, Pointer.mouse),
    (375, 553, Pointer.finger),
    (1024, 690, Pointer.finger),
    (1112, 700, Pointer.finger),
    (1280, 600, Pointer.mouse),
    (768, 1024, Pointer.finger),
  )
}

// Scrolling is by whole pixels, and layout isn't.
fn have_stayed(before: [BoundingBox], after: [BoundingBox]) -> Bool {
  before.size == after.size and List.filled_by(before.size, i => i).all(i => {
    before[i].x.is_near(after[i].x, 1.0) and before[i].y.is_near(after[i].y, 1.0)
  })
}

test "any strip that shows is chosen by an unsteady tap, keeps its years and stays under the finger" {
  set_time_limit(120s)
  (width, height, pointer) = each_screen()
  tab = open_screen(width, height, pointer: pointer)
  tab.click("The Outer Wall")
  before = all_years(tab)
  var tapped = 0
  for turn, name in ["Sable", "Drift", "Luna", "Bosun", "Fathom", "Barnaby", "Duchess", "Sable"] {
    if turn % 3 == 0 { scroll_to_bottom(tab) }
    (strip, dock) = (tab.bounding_box(grip(name)), tab.bounding_box(css(".dock")))
    (left, right) = (max(strip.x, 24.0), min(strip.x + strip.width, F64(width - 24)))
    (top, bottom) = (max(strip.y, 0.0), min(strip.y + strip.height, min(dock.y, F64(height))))
    if right - left < 24.0 or bottom - top < 12.0 { continue }

    spot = middle(BoundingBox { x: left, y: top, width: right - left, height: bottom - top })
    tap_at(tab, spot, pointer: pointer, strays: if pointer == :finger { 8.0 } else { 4.0 })
    expect text(tab, ".chosen b") == name and all_years(tab) == before
    lane = tab.bounding_box(css(".chosen"))
    expect lane.y <= spot.y <= lane.y + lane.height + 16.0
    tapped += 1
  }

  expect tapped >= 3
}

fn expect_to_stay(tab: BrowserTab, buttons: Str, label: Str, pointer: Pointer) {
  before = tab.bounding_boxes(css(buttons))
  tap_at(tab, middle(tab.bounding_box(label)), pointer: pointer)
  expect have_stayed(before, tab.bounding_boxes(css(buttons)))
}

test "each tool does its job, and stays where it was tapped" {
  set_time_limit(120s)
  (width, height, pointer) = each_screen()
  tab = open_screen(width, height, pointer: pointer)
  tab.click("The Outer Wall")
  for label in [
    "Slide later", "Flip", "Add gap", "Move gap later", "Remove gap", "Put back", "Hint", "Hint",
    "Hint", "Add to record",
  ] {
    scroll_to_bottom(tab)
    before = (text(tab, ".dock"), tab.attribute(css(".trace"), "d"))
    expect_to_stay(tab, ".tools button", label, pointer)
    expect (text(tab, ".dock"), tab.attribute(css(".trace"), "d")) != before
  }
}

test "the longest message doesn't move the tools" {
  set_time_limit(120s)
  (width, height, pointer) = each_screen()
  tab = open_screen(width, height, pointer: pointer)
  open_great_raft(tab, 4)
  scroll_to_bottom(tab)
  expect_to_stay(tab, ".tools button", "Add to record", pointer)
  expect text(tab, ".advice").ends_with("were left, still joined. Which shell comes next?")
  expect_to_stay(tab, ".tools button", "Slide earlier", pointer)
}

test "each wrong year is answered, and stays where it was tapped" {
  set_time_limit(120s)
  (width, height, pointer) = each_screen()
  tab = open_screen(width, height, pointer: pointer)
  open_great_raft(tab, 7)
  tab.press("a")
  for year in tab.texts(css(".guesses button:not(.ghost)")).filter(year => year != "1917") {
    scroll_to_bottom(tab)
    expect_to_stay(tab, ".guesses button", year, pointer)
    expect tab.has_text(css(".advice"), "was scarred in {year}")
  }
}

test "on a small tablet, a hint that slides the strip far to the right leaves the tools in place" {
  tab = open_screen(600, 1000, pointer: :mouse)
  expect_to_stay(tab, ".tools button", "Hint", :mouse)
  expect years(tab, "Nacre") == "1971–2008"
}
