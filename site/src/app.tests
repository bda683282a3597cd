import test_tabs { css, open_blank_tab, open_tab, wait }
import ./player { chosen_grip, slide_to, years }

with test_tabs

test "the record starts with the living clam alone" {
  tab = open_tab("/")
  expect tab.texts(css(".progress")) == ["42 of 100 years"]
  expect tab.count(css(".record .band")) == 42
  expect tab.count(css(".lane")) == 5
  expect tab.has_text(css(".dated .title"), "1985–2026")
}

test "the help gives the rules, and keys pressed in it don't move a strip" {
  tab = open_tab("/")
  tab.click("How to play")
  expect tab.has_text(css("dialog"), "a score of 75 or more, over at least 12 years")
  tab.press("right")
  tab.click("Back to the shells")
  expect tab.count(css("dialog")) == 0 and years(tab, "Nacre") == "1938–1975"
}

test "on a phone, the page fits and the bench follows the chosen strip" {
  tab = open_blank_tab()
  tab.add_touch_screen()
  tab.set_reduced_motion(true)
  tab.resize(390, 760)
  tab.visit("/")
  tab.press("up")
  slide_to(tab, 1985)
  wait(1s)
  expect not tab.overflows_horizontally(css("html"))
  strip = tab.bounding_box(chosen_grip)
  expect strip.x >= 0.0 and strip.x + strip.width <= 390.0
  expect strip.y + strip.height <= tab.bounding_box(css(".dock")).y
}

test "nothing panics under random use" {
  set_time_limit(120s)
  open_tab("/").run_random_steps(80)
}
