import random { Rng }
import test_tabs { BrowserTab, css, open_tab, wait }
import ./commands
import ./player {
  chosen_grip, date_by_hints, date_nacre_and_ripple, date_one_by_hints, grip, loose_names,
  open_save, put, put_at, reading, slide_to, text, years,
}
import ./pointing { hold }
import ./sites { Site }

with test_tabs

// Which strip is chosen, and just how it lies. It's empty once every strip is dated.
fn position(tab: BrowserTab) -> Text {
  if tab.count(chosen_grip) == 0 { return "" }
  "{text(tab, ".chosen b")} {tab.attribute(css(".trace"), "d") else ""}"
}

fn expect_no_old_message(tab: BrowserTab, step: fn()) {
  (before, message) = (position(tab), text(tab, ".notice"))
  step()
  if message != "" and position(tab) != before { expect text(tab, ".advice") != message }
}

// Asks for a hint, or tries to date the strip, so that there's a message to outlive.
fn get_a_message(tab: BrowserTab, edit rng: Rng) {
  key = if rng.chance(0.5) { "h" } else { "a" }
  expect_no_old_message(tab, () => tab.press(key))
}

test "no message outlives its position, whichever keys finish the game" {
  set_time_limit(120s)
  var rng = random.new(each(0..3))
  tab = open_tab("/")
  while position(tab) != "" {
    command = commands.all()[rng.below(commands.all().size)]
    expect_no_old_message(tab, () => tab.press(command.keys))
    for _ in 0..4 { get_a_message(tab, edit rng) }
  }

  expect text(tab, ".advice").starts_with("Look at the red scars.")
}

test "no message outlives its position while a strip or a gap is dragged" {
  set_time_limit(120s)
  var rng = random.new(each(0..2))
  tab = open_tab("/")
  tab.set_reduced_motion(true)
  strip = css(".chosen .strip")
  for _ in 0..8 {
    tab.press("g")
    get_a_message(tab, edit rng)
    handle = rng.choice(tab.bounding_boxes(css(".chosen .grip, .knob"))) else panic("one is chosen")
    held = hold(tab, strip, inset: handle.x + 3.0 - tab.bounding_box(strip).x)
    year = 100.0 * rng.float()
    expect_no_old_message(tab, () => held.move_to(year))
    if rng.chance(0.3) { expect_no_old_message(tab, () => tab.press("escape")) }
    held.let_go()
  }
}

test "a hint's message goes while its strip is still being dragged away" {
  tab = open_tab("/")
  tab.click("Hint")
  tab.click("Hint")
  wait(1s)
  held = hold(tab, grip("Nacre"))

  // This is too little to move the strip, so the message is still true.
  held.move_by(0.3)
  expect text(tab, ".advice") == "Nacre is exactly right. Add it to the record."

  held.move_by(5.0)
  expect years(tab, "Nacre") == "1976–2013" and text(tab, ".headline strong") == "No match"
  expect text(tab, ".advice").starts_with("Keep sliding, or try another shell.")
}

// What the page says on refusing the chosen strip, which moves nothing and counts no hint.
fn refusal(tab: BrowserTab) -> Text {
  (before, saved) = (position(tab), tab.stored(:local, "clamshells"))
  tab.click("Add to record")
  expect position(tab) == before and saved is not none and tab.stored(:local, "clamshells") == saved
  text(tab, ".notice")
}

test "a refusal gives the years of a shell whose true place scores lower" {
  tab = open_tab("/")
  tab.click("Turtle Pass")
  date_by_hints(tab, ["Opal"])
  tab.press_in(grip("Indigo"), "f")
  put_at(tab, 1932, gaps: [1951, 1953])
  expect reading(tab) == "95 | Convincing Indigo shares 19 years with the record"
  expect refusal(tab)
    == "The score can’t settle this one. Indigo lived 1934–1966 and skipped no year."
  expect years(tab, "Indigo") == "1932–1966"

  for _ in 0..2 { tab.click("Remove gap") }
  tab.focus(chosen_grip)
  slide_to(tab, 1934)
  expect reading(tab) == "90 | Convincing Indigo shares 21 years with the record"
  tab.click("Add to record")
  expect text(tab, ".notice").starts_with("Indigo lived 1934–1966, and is now in the record.")
}

test "a refusal gives the years of a shell whose true place scores the same" {
  tab = open_tab("/")
  tab.click("The Outer Wall")
  date_by_hints(tab, ["Bosun", "Sable", "Drift"])
  tab.press_in(grip("Duchess"), "f")
  put_at(tab, 1869, gaps: [1891])
  expect reading(tab) == "87 | Convincing Duchess shares 15 years with the record"
  expect refusal(tab)
    == "The score can’t settle this one. Duchess lived 1869–1905 and skipped 1890."

  tab.click("Move gap earlier")
  expect text(tab, ".notice") == "" and text(tab, ".gauge") == "87"
  tab.click("Add to record")
  expect text(tab, ".notice").starts_with("Duchess lived 1869–1905, and is now in the record.")
}

test "a refusal gives both years that a clam skipped, with the older first" {
  tab = open_save(`{"reefs":[{"site":"wall","seed":4}]}`)
  date_by_hints(tab, ["Juno"])
  tab.press_in(grip("Opal"), "f")
  put_at(tab, 1897, gaps: [1919, 1920])
  expect refusal(tab)
    == "The score can’t settle this one. Opal lived 1897–1931 and skipped 1916 and 1920."

  for _ in 0..2 { tab.press("x") }
  put_at(tab, 1897, gaps: [1916, 1920])
  tab.click("Add to record")
  expect text(tab, ".notice").starts_with("Opal lived 1897–1931, and is now in the record.")
}

test "a refusal names no year while the score still leads to the true place" {
  tab = open_tab("/")
  date_nacre_and_ripple(tab)
  put_at(tab, 1942, gaps: [1964])
  expect years(tab, "Fathom") == "1942–1977" and text(tab, ".gauge") == "89"
  expect refusal(tab)
    == "Nearly! The microscope finds 1 band in the wrong year. A gap is missing or out of place."
}

test "a shell that its gap would leave too short an overlap has to wait" {
  tab = open_save(`{"reefs":[{"site":"lagoon","seed":9}]}`)
  date_by_hints(tab, ["Moss"])
  tab.focus(grip("Pearl"))
  slide_to(tab, 1944)
  expect years(tab, "Pearl") == "1944–1981"
  expect reading(tab) == "84 | Convincing Pearl shares 12 years with the record"
  expect refusal(tab) == "The record can’t date Pearl yet, so date another shell first."

  put_at(tab, 1943, gaps: [1970])
  expect reading(tab) == "– | Too short to tell Pearl shares 11 years with the record"
}

test "a strip in its true place is refused while its overlap is short" {
  tab = open_tab("/")
  tab.press_in(grip("Ripple"), "f")
  slide_to(tab, 1955)
  expect text(tab, ".headline") == "Too short to tell Ripple shares 10 years with the record"
  expect tab.is_disabled("Add to record")
  tab.press("enter")
  expect text(tab, ".advice") == "Ripple needs a convincing match before it can join the record."
  expect text(tab, ".progress") == "42 of 100 years"
}

test "a likeness may be luck, and one that convinces by luck is refused" {
  tab = open_tab("/")
  tab.click("Turtle Pass")
  put(tab, "Opal", 1939)
  expect years(tab, "Opal") == "1939–1968"
  expect reading(tab) == "57 | Promising Opal shares 14 years with the record"
  expect text(tab, ".advice")
    == "There’s a likeness, but it may be luck. It takes a score of 75 to convince."

  put(tab, "Fathom", 1939)
  expect reading(tab) == "75 | Convincing Fathom shares 16 years with the record"
  tab.press("a")
  expect text(tab, ".advice")
    == "Under the microscope, this likeness turns out to be luck. Fathom belongs somewhere else."
  expect years(tab, "Fathom") == "1939–1970" and text(tab, ".progress") == "40 of 100 years"
}

test "the page leads the player to a skipped year" {
  tab = open_tab("/")
  date_nacre_and_ripple(tab)
  slide_to(tab, 1943)
  expect text(tab, ".gauge") == "39" and tab.has_text(css(".advice"), "If Fathom skipped a year")

  tab.click("Add gap")
  expect years(tab, "Fathom") == "1942–1977" and text(tab, ".gauge") == "89"
  tab.click("Add to record")
  expect tab.has_text(css(".advice"), "finds 3 bands in the wrong year")

  for _ in 0..3 { tab.click("Move gap earlier") }
  expect text(tab, ".gauge") == "95"
  tab.click("Add to record")
  expect text(tab, ".progress") == "85 of 100 years"
}

test "Turtle Pass says that the record may not reach a shell, even if that one is next" {
  tab = open_tab("/")
  tab.click("Turtle Pass")
  expect text(tab, ".advice")
    == "The record may not reach Fathom yet. Drag it to the right, and try another shell if it fits nowhere."
  tab.focus(grip("Opal"))
  expect text(tab, ".advice")
    == "The record may not reach Opal yet. Drag it to the right, and try another shell if it fits nowhere."
}

test "the lagoon only says to line up its top loose slice" {
  tab = open_tab("/")
  tab.focus(grip("Sable"))
  expect text(tab, ".advice")
    == "The record may not reach Sable yet. Drag it to the right, and try another shell if it fits nowhere."
  tab.focus(grip("Nacre"))
  expect text(tab, ".advice")
    == "Drag Nacre to the right, until its pale and dark bands line up with the record’s."

  slide_to(tab, 1971)
  tab.click("Add to record")
  slide_to(tab, 1927)
  expect years(tab, "Ripple") == "1927–1966" and text(tab, ".advice").starts_with("Drag Ripple to")
  tab.focus(grip("Fathom"))
  slide_to(tab, 1927)
  expect years(tab, "Fathom") == "1927–1961"
  expect text(tab, ".advice").starts_with("The record may not reach Fathom yet.")
}

// The name and the advice of each loose strip that's clear of the record at the bench's old end.
fn advice_when_apart(tab: BrowserTab, site: Site) -> List<(Text, Text)> {
  var found = List<(Text, Text)>()
  for _ in 0..tab.count(css(".grip")) {
    tab.press("down")
    slide_to(tab, site.calendar_year(0))
    if text(tab, ".headline strong") == "No overlap" {
      found.push((text(tab, ".chosen b"), text(tab, ".advice")))
    }
  }

  found
}

test "at every stage, only the lagoon's top shell has its own advice for no overlap" {
  set_time_limit(120s)
  site = each(Site.lagoon, Site.pass, Site.wall)
  tab = open_tab("/")
  tab.click(site.title)
  for _ in 1..site.shell_count {
    tab.focus(chosen_grip)
    top = loose_names(tab)[0]
    for (name, found) in advice_when_apart(tab, site) {
      expected = if site == :lagoon and name == top {
        "Drag {name} to the right, until its pale and dark bands line up with the record’s."
      } else {
        "The record may not reach {name} yet. Drag it to the right, and try another shell if it fits nowhere."
      }

      expect found == expected
    }

    date_one_by_hints(tab)
  }

  expect position(tab) == ""
}

expect on_dating("Opal", "1946–1975", [], ["Indigo"])
  == "Opal lived 1946–1975, and is now in the record. Indigo was left loose."
