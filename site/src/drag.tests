// Dragging a strip. A gap's drag is in views/gap.tests, and a raft's is in rafts.tests.
import test_tabs { open_tab, wait }
import ./player { chosen_grip, current_knob, every_key, grip, lanes, text, years }
import ./pointing { hold, open_screen, pixels }

with test_tabs

test "a drag snaps to the nearest whole year, and is drawn there" {
  tab = open_tab("/")
  held = hold(tab, grip("Nacre"))
  held.move_by(32.7)
  held.let_go()
  held.move_to(0.5)
  wait(1s)
  expect years(tab, "Nacre") == "1971–2008"
  left = tab.bounding_box(grip("Nacre")).x - tab.bounding_box(lanes).x
  expect left.is_near(pixels(tab, 44.0), 0.5)
}

test "Escape puts a dragged strip back" {
  tab = open_tab("/")
  held = hold(tab, grip("Nacre"))
  held.move_by(10.0)
  expect years(tab, "Nacre") == "1948–1985"
  tab.press("escape")
  held.move_by(30.0)
  held.let_go()
  expect years(tab, "Nacre") == "1938–1975"
}

test "a drag that ends in a refusal outlasts a reload" {
  tab = open_tab("/")
  held = hold(tab, grip("Nacre"))
  held.move_by(30.0)
  tab.press("a")
  held.let_go()
  tab.reload()
  expect years(tab, "Nacre") == "1968–2005"
}

test "a second finger can't take over a drag, and an interrupted one is undone" {
  tab = open_tab("/")
  hold(tab, grip("Nacre"), pointer: :finger).move_by(5.0)
  tab.finger_down(grip("Sable"), 20.0, 20.0, finger: 2)
  tab.finger_move(grip("Sable"), 200.0, 20.0, finger: 2)
  expect years(tab, "Nacre") == "1943–1980" and years(tab, "Sable") == "1936–1971"
  tab.cancel_touch()
  expect years(tab, "Nacre") == "1938–1975"
}

// The claim in game.stet that every finished move is saved is tested after each of these steps.
test "a drag is saved, whichever key is pressed during it" {
  set_time_limit(120s)
  handle = each(chosen_grip, current_knob)
  tab = open_tab("/")
  tab.set_reduced_motion(true)
  for turn, key in every_key() + ["tab"] {
    if tab.count(handle) == 0 { tab.press("g") }
    held = hold(tab, handle)
    held.move_to(if turn % 2 == 0 { 95.0 } else { 2.0 })
    tab.press(key)
    held.let_go()
  }

  tab.focus(grip("Nacre"))
  before = text(tab, ".lanes, .gauge")
  tab.reload()
  expect text(tab, ".lanes, .gauge") == before
}

test "a finger slides the chosen strip once it strays over 5 pixels, and another over 10" {
  set_time_limit(120s)
  tab = open_screen(390, 844)
  for (name, strays, span) in [
    ("Nacre", 5.0, "1938–1975"),
    ("Nacre", 7.0, "1939–1976"),
    ("Ripple", 10.0, "1933–1972"),
    ("Fathom", 13.0, "1943–1977"),
  ] {
    held = hold(tab, grip(name), pointer: :finger)
    held.move(strays)
    held.let_go()
    wait(100ms)
    expect text(tab, ".chosen b") == name and years(tab, name) == span
  }
}
