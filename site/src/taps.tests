// A tap or a click acts on what was under it when it began.
import test_tabs { css, wait }
import ./player {
  Pointer, all_years, date_the_lagoon, grip, middle, open_screen, scroll_to_bottom, tap_at, text,
  years,
}
import ./sites { Site }

with test_tabs

test "on a short screen, two taps on one spot slide the strip twice" {
  (width, height, pointer) = each((844, 390, Pointer.finger), (640, 400, Pointer.mouse))
  tab = open_screen(width, height, pointer: pointer)
  scroll_to_bottom(tab)
  spot = middle(tab.bounding_box("Slide later"))
  tap_at(tab, spot, pointer: pointer)
  wait(1s)
  tap_at(tab, spot, pointer: pointer)
  expect text(tab, ".chosen b") == "Nacre" and years(tab, "Nacre") == "1940–1977"
  expect years(tab, "Sable") == "1936–1971"
}

test "a tap chooses the strip that's tapped, and moves none" {
  set_time_limit(120s)
  (width, height, site, is_scrolled, name) = each(
    (844, 390, Site.lagoon, true, "Fathom"),
    (1024, 690, Site.lagoon, false, "Ripple"),
    (375, 553, Site.wall, true, "Drift"),
  )

  tab = open_screen(width, height)
  if site != :lagoon { tab.tap(site.title) }
  if is_scrolled { scroll_to_bottom(tab) }
  before = all_years(tab)
  tap_at(tab, middle(tab.bounding_box(grip(name))))
  expect text(tab, ".chosen b") == name and all_years(tab) == before
}

test "on a short screen, a tap on a year is answered where it can be read" {
  set_time_limit(120s)
  tab = open_screen(844, 390)
  date_the_lagoon(tab)
  scroll_to_bottom(tab)
  tap_at(tab, middle(tab.bounding_box("1975")))
  expect text(tab, ".advice")
    == "Only Nacre was scarred in 1975, while 2 neighbors grew on unharmed. That was just a bite."
  answer = tab.bounding_box(css(".advice"))
  expect answer.y >= 0.0 and answer.y + answer.height <= 390.0
}
