// The chosen strip only changes when the player chooses another, a shell is dated, a hint names
// another, or a reef is opened.
import test_tabs { BrowserTab, css, open_tab, wait }
import ./player {
  chosen_grip, compare_with, current_knob, every_key, grip, put, reading, slide_to, text, years,
}
import ./pointing { hold, open_screen, pixels }

with test_tabs

// Takes a finger through these offsets, across and down.
fn swipe(tab: BrowserTab, handle: Str, offsets: [(F64, F64)]) {
  held = hold(tab, handle, pointer: :finger)
  for (across, down) in offsets { held.move(across, down: down) }
  held.let_go()
  wait(100ms)
}

fn scrolled(tab: BrowserTab) -> F64 { -tab.bounding_box(css("main")).y }

test "a swipe that starts on another strip keeps the comparison, and a drag chooses that strip" {
  set_time_limit(120s)
  tab = open_screen(390, 844)
  tab.tap("The Outer Wall")
  compare_with(tab, "Sable")
  swipe(tab, grip("Drift"), [(0.0, -150.0)])
  expect scrolled(tab) > 100.0 and text(tab, ".chosen b") == "Barnaby"
  expect reading(tab) == "1 | No match Barnaby shares 24 years with Sable"
  expect years(tab, "Drift") == "1876–1905"

  swipe(tab, grip("Drift"), [(pixels(tab, 5.0), 0.0)])
  expect text(tab, ".chosen b") == "Drift" and years(tab, "Drift") == "1881–1910"
  expect text(tab, ".headline") == "No overlap Drift shares 0 years with the record"
}

// All that the page says, which gap the tools work on, and where the chosen strip lies.
fn standing(tab: BrowserTab) -> Text {
  gap = tab.attribute(current_knob, "aria-label") else panic("it has a gap")
  "{text(tab, ".lanes, .dock")} {gap} {tab.attribute(css(".trace"), "d") else ""}"
}

test "a swipe that scrolls changes nothing, wherever it starts and however it wanders" {
  set_time_limit(120s)
  is_joined = each(false, true)
  tab = open_screen(390, 844)
  tab.tap("The Outer Wall")
  put(tab, "Drift", 1885, gaps: [1906, 1912])
  compare_with(tab, if is_joined { "Sable" } else { "Luna" })
  tab.press("a")
  expect tab.count(css(".notice")) == 1 and tab.is_enabled("Take out") == is_joined

  before = standing(tab)
  for target in [grip("Barnaby"), grip("Drift"), "Gap 1"] {
    // The last of these slides a strip by two years before the browser takes it for a scroll.
    for (first, second) in [(0.0, 0.0), (0.0, 70.0), (12.0, 12.0)] {
      swipe(tab, target, [(first, 0.0), (second, -150.0)])
      expect text(tab, ".chosen b") == "Drift" and scrolled(tab) > 100.0 and standing(tab) == before
      tab.scroll_by(css(".dock"), 0.0, -2000.0)
      wait(100ms)
    }
  }
}

test "a finger that has only just come down has chosen nothing yet" {
  tab = open_screen(390, 844)
  held = hold(tab, grip("Ripple"), pointer: :finger)
  expect text(tab, ".chosen b") == "Nacre"
  held.let_go()
  expect text(tab, ".chosen b") == "Ripple"
}

test "Enter dates one shell after another" {
  set_time_limit(120s)
  tab = open_tab("/")
  tab.focus(grip("Nacre"))
  slide_to(tab, 1971)
  tab.press(each("enter", "a"))
  expect tab.is_focused(grip("Ripple"))
  tab.press("f")
  slide_to(tab, 1955)
  tab.press("enter")
  expect text(tab, ".progress") == "72 of 100 years" and tab.is_focused(grip("Fathom"))
}

test "whichever key changes the chosen strip, and wherever it's pressed, the focus follows" {
  set_time_limit(120s)
  (name, year) = each(("Nacre", 1971), ("Sable", 1935))
  start = each(chosen_grip, "Flip")
  tab = open_tab("/")
  put(tab, name, year)
  saved = tab.stored(:local, "clamshells")
  var changes = 0
  for key in every_key() {
    tab.store(:local, "clamshells", saved)
    tab.reload()
    tab.focus(grip(name))
    tab.press_in(start, key)
    if text(tab, ".chosen b") == name { continue }
    expect tab.is_focused(chosen_grip)
    changes += 1
  }

  expect changes >= 3
}

test "a key on Add to record takes the focus to the next strip too" {
  tab = open_tab("/")
  slide_to(tab, 1971)
  tab.press_in("Add to record", each("enter", "space"))
  expect tab.is_focused(grip("Ripple"))
}

test "an Enter that's held down dates one shell, and leaves its news showing" {
  tab = open_tab("/")
  put(tab, "Nacre", 1971)
  tab.key_down("enter")
  tab.key_repeat("enter")
  tab.key_up("enter")
  expect text(tab, ".advice").ends_with("Try Ripple next.") and tab.is_focused(grip("Ripple"))
}

// A browser tells whatever has the focus so again when the player comes back to the page.
fn leave_and_come_back(tab: BrowserTab) {
  tab.hide()
  tab.show()
  if tab.count(css(".grip:focus")) > 0 { tab.fire_event(css(".grip:focus"), "focus") }
}

type Way = tap | drag | drag_with_tab | drag_with_second_finger | hint_without_focus

test "however a strip was chosen, it still is when the player comes back to the page" {
  set_time_limit(120s)
  tab = open_screen(1280, 800)
  tab.tap(grip("Sable"))
  way = each(
    Way.tap, Way.drag, Way.drag_with_tab, Way.drag_with_second_finger, Way.hint_without_focus,
  )
  match way {
    :tap => tab.tap(grip("Nacre"))
    :drag => swipe(tab, grip("Nacre"), [(60.0, 0.0)])
    :drag_with_tab => {
      held = hold(tab, grip("Nacre"))
      tab.press("tab")
      held.let_go()
    }
    :drag_with_second_finger => {
      held = hold(tab, grip("Nacre"), pointer: :finger)
      held.move_by(5.0)
      tab.finger_down(grip("Ripple"), 20.0, 20.0, finger: 2)
      held.let_go()
      tab.finger_up(finger: 2)
    }
    // Some browsers and screen readers press a button without giving it the focus.
    :hint_without_focus => tab.fire_event("Hint", "click")
  }

  leave_and_come_back(tab)
  expect text(tab, ".chosen b") == "Nacre"
  if way is :tap | :drag {
    expect tab.is_focused(grip("Nacre")) and tab.count(css(":focus-visible")) == 0
  }
}
