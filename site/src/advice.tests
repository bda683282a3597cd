import random { Rng }
import test_tabs { BrowserTab, css, open_tab }
import ./commands
import ./player { chosen_grip, lanes, pixels, slide_to, text }
import ./sites { Site }

// Which strip is chosen, and just how it lies. It's empty once every strip is dated.
fn position(tab: BrowserTab) -> Text {
  if tab.count(chosen_grip) == 0 { return "" }
  "{text(tab, ".chosen b")} {tab.attribute(css(".trace"), "d") else ""}"
}

fn expect_no_old_message(tab: BrowserTab, step: fn()) {
  (before, message) = (position(tab), text(tab, ".notice"))
  step()
  if message != "" and position(tab) != before { expect text(tab, ".advice") != message }
}

// Asks for a hint, or tries to date the strip, so that there's a message to outlive.
fn get_a_message(tab: BrowserTab, edit rng: Rng) {
  key = if rng.chance(0.5) { "h" } else { "a" }
  expect_no_old_message(tab, () => tab.press(key))
}

test "no message outlives its position, whichever keys finish the game" with test_tabs {
  set_time_limit(120s)
  var rng = random.new(each(0..3))
  tab = open_tab("/")
  while position(tab) != "" {
    command = commands.all()[rng.below(commands.all().size)]
    expect_no_old_message(tab, () => tab.press(command.keys))
    for _ in 0..4 { get_a_message(tab, edit rng) }
  }

  expect text(tab, ".advice").starts_with("Look at the red scars.")
}

test "no message outlives its position while a strip or a gap is dragged" with test_tabs {
  set_time_limit(120s)
  var rng = random.new(each(0..2))
  tab = open_tab("/")
  tab.set_reduced_motion(true)
  strip = css(".chosen .strip")
  for _ in 0..8 {
    tab.press("g")
    get_a_message(tab, edit rng)
    handle = rng.choice(tab.bounding_boxes(css(".chosen .grip, .knob"))) else panic("one is chosen")
    tab.point_at(strip, handle.x + 3.0 - tab.bounding_box(strip).x, 20.0)
    tab.pointer_down()
    x = pixels(tab, 100.0 * rng.float())
    expect_no_old_message(tab, () => tab.point_at(lanes, x, 90.0))
    if rng.chance(0.3) { expect_no_old_message(tab, () => tab.press("escape")) }
    tab.pointer_up()
  }
}

// The advice for each loose strip that's clear of the record at the old end of the bench.
fn advice_when_apart(tab: BrowserTab, site: Site) -> List<Text> {
  var found = List<Text>()
  for _ in 0..tab.count(css(".grip")) {
    tab.press("down")
    slide_to(tab, site.calendar_year(0))
    if text(tab, ".headline strong") == "No overlap" {
      found.push(text(tab, ".advice").replace(text(tab, ".chosen b"), "NAME"))
    }
  }

  found
}

test "at every stage, all the shells with no overlap get the same advice" with test_tabs {
  set_time_limit(120s)
  site = each(Site.lagoon, Site.pass, Site.wall)
  expected = if site == :lagoon {
    "Drag NAME to the right, until its pale and dark bands line up with the record’s."
  } else {
    "The record may not reach NAME yet. Drag it to the right, and try another shell if it fits nowhere."
  }

  tab = open_tab("/")
  tab.click(site.title)
  for _ in 1..site.shell_count {
    tab.focus(chosen_grip)
    for found in advice_when_apart(tab, site) { expect found == expected }
    for key in ["h", "h", "h", "h", "a"] { tab.press(key) }
  }

  expect position(tab) == ""
}
