import test_tabs { css, open_tab, wait }
import ./player { chosen_grip, grip, picker, raft_marks, slide_to, years }
import ./pointing { Pointer, drag, open_screen }

with test_tabs

test "the record starts with the living clam alone" {
  tab = open_tab("/")
  expect tab.texts(css(".progress")) == ["42 of 100 years"]
  expect tab.count(css(".record .band")) == 42
  expect tab.count(css(".lane")) == 5
  expect tab.has_text(css(".dated .title"), "1985–2026")
}

test "the help gives the rules, and keys pressed in it don't move a strip" {
  tab = open_tab("/")
  tab.click("How to play")
  expect tab.has_text(css("dialog"), "a score of 75 or more, over at least 12 years")
  expect tab.has_text(css("dialog"), "into a raft, which slides and flips as one")
  tab.click("Keys")
  expect tab.texts(css("dialog dl"))[0].contains("Put back as it started R")
  tab.press("right")
  tab.click("Back to the shells")
  expect tab.count(css("dialog")) == 0 and years(tab, "Nacre") == "1938–1975"
}

test "on a phone, the page fits and the bench follows the chosen strip" {
  tab = open_screen(390, 760)
  tab.press("up")
  slide_to(tab, 1985)
  wait(1s)
  expect not tab.overflows_horizontally(css("html"))
  strip = tab.bounding_box(chosen_grip)
  expect strip.x >= 0.0 and strip.x + strip.width <= 390.0
  expect strip.y + strip.height <= tab.bounding_box(css(".dock")).y
}

test "at 1280 by 800, the Outer Wall's eight strips and their names clear the tools" {
  tab = open_screen(1280, 800, pointer: each(Pointer.mouse, Pointer.finger))
  tab.click("The Outer Wall")
  wait(100ms)
  (page, dock) = (tab.bounding_box(css("main")), tab.bounding_box(css(".dock")))
  expect page.y == 0.0 and page.height <= 800.0
  expect tab.bounding_boxes(css(".strip, .tag")).count(box => box.y + box.height <= dock.y) == 16
}

test "on a phone, a raft is made, dragged and taken apart by touch" {
  set_time_limit(120s)
  tab = open_screen(390, 760)
  dock = tab.bounding_box(css(".dock"))
  for control in [
    grip("Ripple"),
    "Flip",
    grip("Nacre"),
    picker,
    css("[role=menuitemradio]", text: "Ripple"),
  ] {
    tab.tap(control)
    wait(500ms)
  }

  for _ in 0..11 { tab.tap("Slide later") }
  tab.tap("Join")
  wait(500ms)
  expect raft_marks(tab).size == 2 and tab.bounding_box(css(".dock")).height == dock.height
  expect tab.bounding_boxes(css(".flag, .tools button"))
    .all(box => box.x >= 0.0 and box.x + box.width <= 390.0)

  drag(tab, grip("Ripple"), 10.0, pointer: :finger)
  expect years(tab, "Ripple") == "1943–1982" and years(tab, "Nacre") == "1959–1996"

  for control in ["Take out", "Slide later"] { tab.tap(control) }
  expect years(tab, "Ripple") == "1944–1983" and years(tab, "Nacre") == "1959–1996"
  expect raft_marks(tab).is_empty() and not tab.overflows_horizontally(css("html"))
}

test "nothing panics under random use" {
  set_time_limit(120s)
  open_tab("/").run_random_steps(80)
}
