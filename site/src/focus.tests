// Where the focus goes, and when.
import test_tabs { BrowserTab, css, open_tab }
import ./player { chosen_grip, date_all_but_sable, every_key, grip, put, slide_to, text }
import ./pointing { drag, hold, open_screen }

with test_tabs

test "Enter dates one shell after another" {
  set_time_limit(120s)
  tab = open_tab("/")
  tab.focus(grip("Nacre"))
  slide_to(tab, 1971)
  tab.press(each("enter", "a"))
  expect tab.is_focused(grip("Ripple"))
  tab.press("f")
  slide_to(tab, 1955)
  tab.press("enter")
  expect text(tab, ".progress") == "72 of 100 years" and tab.is_focused(grip("Fathom"))
}

test "whichever key changes the chosen strip, and wherever it's pressed, the focus follows" {
  set_time_limit(120s)
  (name, year) = each(("Nacre", 1971), ("Sable", 1935))
  start = each(chosen_grip, "Flip")
  tab = open_tab("/")
  put(tab, name, year)
  saved = tab.stored(:local, "clamshells")
  var changes = 0
  for key in every_key() {
    tab.store(:local, "clamshells", saved)
    tab.reload()
    tab.focus(grip(name))
    tab.press_in(start, key)
    if text(tab, ".chosen b") == name { continue }
    expect tab.is_focused(chosen_grip)
    changes += 1
  }

  expect changes >= 3
}

test "a key on Add to record takes the focus to the next strip too" {
  tab = open_tab("/")
  slide_to(tab, 1971)
  tab.press_in("Add to record", each("enter", "space"))
  expect tab.is_focused(grip("Ripple"))
}

test "an Enter that's held down dates one shell, and leaves its news showing" {
  tab = open_tab("/")
  put(tab, "Nacre", 1971)
  tab.key_down("enter")
  tab.key_repeat("enter")
  tab.key_up("enter")
  expect text(tab, ".advice").ends_with("Try Ripple next.") and tab.is_focused(grip("Ripple"))
}

test "a hint that picks another strip takes the focus there" {
  tab = open_tab("/")
  tab.press_in(grip("Sable"), "h")
  expect text(tab, ".chosen b") == "Nacre" and tab.is_focused(grip("Nacre"))
}

test "a strip with the focus is the chosen one, whichever key is pressed here or in another tab" {
  set_time_limit(120s)
  (tab, other) = (open_tab("/"), open_tab("/"))
  for key in every_key() + ["shift+tab"] {
    for is_here in [true, false] {
      tab.focus(grip("Sable"))
      if is_here { tab.press(key) } else { other.press(key) }
      expect tab.is_focused(chosen_grip)
    }
  }
}

// A browser tells whatever has the focus so again when the player comes back to the page.
fn leave_and_come_back(tab: BrowserTab) {
  tab.hide()
  tab.show()
  if tab.count(css(".grip:focus")) > 0 { tab.fire_event(css(".grip:focus"), "focus") }
}

type Way = tap | drag | drag_with_tab | drag_with_second_finger | hint_without_focus

test "however a strip was chosen, it still is when the player comes back to the page" {
  set_time_limit(120s)
  tab = open_screen(1280, 800)
  tab.tap(grip("Sable"))
  way = each(
    Way.tap, Way.drag, Way.drag_with_tab, Way.drag_with_second_finger, Way.hint_without_focus,
  )
  match way {
    :tap => tab.tap(grip("Nacre"))
    :drag => drag(tab, grip("Nacre"), 5.0, pointer: :finger)
    :drag_with_tab => {
      held = hold(tab, grip("Nacre"))
      tab.press("tab")
      held.let_go()
    }
    :drag_with_second_finger => {
      held = hold(tab, grip("Nacre"), pointer: :finger)
      held.move_by(5.0)
      tab.finger_down(grip("Ripple"), 20.0, 20.0, finger: 2)
      held.let_go()
      tab.finger_up(finger: 2)
    }
    // Some browsers and screen readers press a button without giving it the focus.
    :hint_without_focus => tab.fire_event("Hint", "click")
  }

  leave_and_come_back(tab)
  expect text(tab, ".chosen b") == "Nacre"
  if way is :tap | :drag {
    expect tab.is_focused(grip("Nacre")) and tab.count(css(":focus-visible")) == 0
  }
}

test "Up and Down take the focus to the last loose strip, though it's already chosen" {
  tab = open_tab("/")
  date_all_but_sable(tab)
  tab.press_in("Flip", each("up", "down"))
  expect tab.is_focused(grip("Sable"))
}

test "a click on Add to record doesn't take the focus to the next strip" {
  tab = open_tab("/")
  slide_to(tab, 1971)
  tab.click("Add to record")
  expect text(tab, ".chosen b") == "Ripple" and not tab.is_focused(grip("Ripple"))
}
