// What the page scrolls into view. What fits on a screen is in fit.tests.
import random
import test_tabs { BrowserTab, css, open_tab, wait }
import ../commands
import ../player { chosen_grip, grip, open_great_raft, slide_to, text, years }
import ../pointing { Hold, Pointer, count_in_view, hold, open_screen }
import ../sites { Site }

with test_tabs

fn expect_something_to_match(tab: BrowserTab) {
  wait(100ms)
  expect count_in_view(tab, ".record .band") >= 12
  expect count_in_view(tab, ".chosen .slice .band") >= 7
}

fn expect_readable_name(tab: BrowserTab) {
  wait(100ms)
  expect count_in_view(tab, ".chosen b") == 1
  name = tab.bounding_box(css(".chosen b"))
  expect not tab.bounding_boxes(css(".slice")).any(slice => slice.overlaps(name))
}

test "on a phone, each reef opens with the record and the chosen strip in view" {
  tab = open_screen(390, 760)
  expect_something_to_match(tab)
  for site in [Site.pass, Site.wall] {
    tab.click(site.title)
    expect_something_to_match(tab)
  }
}

test "a window that's narrowed to a phone's width still shows them" {
  tab = open_tab("/")
  tab.set_reduced_motion(true)
  tab.resize(390, 760)
  expect_something_to_match(tab)
}

test "on a phone, the chosen strip's name can be read at both ends and in the middle" {
  tab = open_screen(390, 760)
  for year in [1927, 1971, 1989] {
    slide_to(tab, year)
    expect_readable_name(tab)
  }
}

test "on a phone, every lane of the largest reef shows its name and the record together" {
  set_time_limit(120s)
  tab = open_screen(390, 760)
  tab.click("The Outer Wall")
  tab.focus(chosen_grip)
  for _ in 1..Site.wall.shell_count {
    for key in ["down", "shift+right", "shift+right"] { tab.press(key) }
    expect_readable_name(tab)
    expect_something_to_match(tab)
  }
}

test "any new shells open that way, wherever the bench was scrolled to" {
  set_time_limit(120s)
  tab = open_screen(390, 760)
  tab.click(each(Site.lagoon, Site.pass, Site.wall).title)
  for sideways in [-500.0, 500.0, -500.0, 500.0, 500.0] {
    tab.scroll_by(css(".record h2"), sideways, 0.0)
    tab.click("New shells")
    expect_something_to_match(tab)
    expect_readable_name(tab)
  }
}

// Holds the chosen strip by one end, and takes that to the far side of the screen.
fn hold_at_edge(tab: BrowserTab, is_rightward: Bool) -> Hold {
  strip = css(".chosen .strip")
  inset = if is_rightward { 8.0 } else { tab.bounding_box(strip).width - 8.0 }
  held = hold(tab, strip, pointer: :finger, inset: inset)
  held.move((if is_rightward { 375.0 } else { 15.0 }) - held.from.x)
  held
}

test "the name can be read after any command, and while a strip is held at the screen's edge" {
  set_time_limit(120s)
  site = each(Site.lagoon, Site.pass, Site.wall)
  var rng = random.new(Int(site))
  tab = open_screen(390, 760)
  tab.click(site.title)
  tab.focus(chosen_grip)
  for command in rng.sample(commands.all(), commands.all().size) {
    tab.scroll_by(css(".record h2"), F64(rng.between(-300, 300)), 0.0)
    tab.press(command.keys)
    expect_readable_name(tab)

    // Any move brings the whole strip back into view, even one that leaves its years alone.
    tab.press("f")
    wait(100ms)
    expect count_in_view(tab, ".chosen .slice") == 1

    held = hold_at_edge(tab, rng.chance(0.5))
    expect_readable_name(tab)
    held.let_go()
  }
}

test "on a phone, a tap on Put back brings the whole strip into view" {
  set_time_limit(120s)
  tab = open_screen(390, 760)
  slide_to(tab, 1971)
  if each(false, true) { tab.reload() }
  wait(100ms)
  tab.tap("Put back")
  wait(100ms)
  expect years(tab, "Nacre") == "1938–1975" and count_in_view(tab, ".chosen .slice") == 1
  expect_readable_name(tab)
}

test "on a wide touch screen, the strip that's next is clear of the tools" {
  set_time_limit(120s)
  (width, height) = each((1280, 800), (1180, 740))
  tab = open_screen(width, height)
  for _ in 0..3 {
    for tool in ["Hint", "Hint", "Hint", "Add to record"] { tab.tap(tool) }
    wait(500ms)
  }

  expect text(tab, ".advice").ends_with("Try Sable next.")
  expect count_in_view(tab, ".chosen .strip, .chosen b") == 2
}

fn expect_clear(tab: BrowserTab, name: Str) {
  wait(100ms)
  expect text(tab, ".chosen b") == name and count_in_view(tab, ".chosen b") == 1

  // Until something is moved, a phone may cut off the strip's older end to show the record.
  strip = tab.bounding_box(css(".chosen .strip"))
  expect strip.y >= 0.0 and strip.y + strip.height <= tab.bounding_box(css(".dock")).y
}

// The first message is the longest that there is, and makes the tools taller on a narrow screen.
test "wherever the tools float, a strip that the page chooses is brought clear of them" {
  set_time_limit(120s)
  pointer = each(Pointer.finger, Pointer.mouse)
  (width, height) = each((320, 480), (384, 600), (704, 500), (1024, 690), (1088, 600), (1400, 640))
  tab = open_screen(width, height, pointer: pointer)
  open_great_raft(tab, 4)
  tab.click("Add to record")
  expect_clear(tab, "Duchess")
  tab.press_in(grip("Duchess"), "down")
  tab.scroll_by(css(".dock"), 0.0, -2000.0)
  tab.click("Hint")
  expect_clear(tab, "Luna")
  tab.scroll_by(css(".dock"), 0.0, -2000.0)
  tab.click("Turtle Pass")
  expect_clear(tab, "Fathom")
  tab.scroll_by(css(".dock"), 0.0, -2000.0)
  tab.click("The Outer Wall")
  expect_clear(tab, "Duchess")
}
