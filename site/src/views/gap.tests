import random
import test_tabs { BrowserTab, css, open_tab, wait }
import ../player {
  compare_with, date_all_but_sable, date_by_hints, lanes, match_fathom, move_gap_to, put, reading,
  slide_to, text, years,
}
import ../pointing { drag, hold, open_screen, pixels }

with test_tabs

fn gap_year(tab: BrowserTab, gap: Int) -> Text? { tab.attribute("Gap {gap}", "aria-valuetext") }

test "a gap adds one year and no band, and breaks the strip's line" {
  tab = open_tab("/")
  expect tab.is_disabled("Remove gap")
  tab.click("Add gap")
  expect years(tab, "Nacre") == "1937–1975" and gap_year(tab, 1) == "1956"
  expect tab.count(css(".chosen .slice .band")) == 38
  expect (tab.attribute(css(".trace"), "d") else "").bytes.count(byte => byte == 'M') == 2
  tab.click("Remove gap")
  expect years(tab, "Nacre") == "1938–1975"
}

test "a gap is dragged by whole years, and its strip stays put" {
  tab = open_tab("/")
  tab.click("Add gap")
  wait(1s)
  drag(tab, "Gap 1", 4.3)
  expect years(tab, "Nacre") == "1937–1975" and gap_year(tab, 1) == "1960"
  left = tab.bounding_box(css(".gap")).x - tab.bounding_box(lanes).x
  expect left.is_near(pixels(tab, 33.0), 0.5)
}

test "on a phone, a finger drags a gap, and that outlasts a reload" {
  set_time_limit(120s)
  tab = open_screen(390, 844)
  tab.tap("Add gap")
  wait(100ms)
  expect years(tab, "Nacre") == "1937–1975" and gap_year(tab, 1) == "1956"
  drag(tab, "Gap 1", 4.0, pointer: :finger)
  expect years(tab, "Nacre") == "1937–1975" and gap_year(tab, 1) == "1960"
  tab.reload()
  expect years(tab, "Nacre") == "1937–1975" and gap_year(tab, 1) == "1960"
}

test "a gap that's dragged past another lands in the year under the pointer" {
  tab = open_tab("/")
  tab.set_reduced_motion(true)
  for key in ["g", ",", ",", ",", ",", "g"] { tab.press(key) }
  (gap, from, to) = each((1, 1951, 1961), (2, 1956, 1945))
  expect gap_year(tab, gap) == "{from}"
  drag(tab, "Gap {gap}", F64(to - from))
  expect gap_year(tab, gap) == "{to}"
}

test "a gap that's removed in the middle of its drag stays removed" {
  tab = open_tab("/")
  tab.click("Add gap")
  wait(1s)
  held = hold(tab, "Gap 1")
  tab.press("x")
  held.move_by(20.0)
  held.let_go()
  expect tab.count(css(".gap")) == 0 and years(tab, "Nacre") == "1938–1975"
}

test "the keys and buttons work on the gap that was touched last" {
  tab = open_tab("/")
  for key in ["x", ".", "g", ",", ",", "g", "g"] { tab.press(key) }
  expect tab.is_disabled("Add gap")
  tab.click("Move gap later")
  expect gap_year(tab, 1) == "1953" and gap_year(tab, 2) == "1957"
  tab.press_in("Gap 1", "left")
  tab.click("Move gap earlier")
  expect gap_year(tab, 1) == "1951" and years(tab, "Nacre") == "1936–1975"
  tab.click("Remove gap")
  expect gap_year(tab, 1) == "1957"
}

test "neither a third gap nor one on another slice changes which gap is removed" {
  tab = open_tab("/")
  for key in ["g", ",", ",", "g"] { tab.press(key) }
  tab.focus("Gap 1")
  for key in each("g", "down g g up").split(' ') { tab.press(key) }
  tab.click("Remove gap")
  expect tab.attribute("Gap 1", "aria-valuenow") == "19"
}

test "after a reload, the buttons work on the gap that was added last" {
  tab = open_tab("/")
  for key in ["g", ",", ",", "g"] { tab.press(key) }
  tab.reload()
  tab.click("Remove gap")
  expect tab.attribute("Gap 1", "aria-valuenow") == "17"
}

test "whatever is done in between, each slice keeps the gap that was added or touched last" {
  set_time_limit(120s)
  var rng = random.new(each(0..3)), touched = Map<Text, Int>()
  tab = open_tab("/")
  for _ in 0..60 {
    gaps = tab.count(css(".knob"))
    step = rng.choice(["g", "g", "g", "touch", "touch", "x", "f", ",", "up", "down", "sail"])
      else panic("there are steps")
    match step {
      "touch" => if gaps > 0 {
        gap = 1 + rng.below(gaps)
        tab.press_in("Gap {gap}", "right")
        touched[chosen_slice(tab)] = gap
      }
      "sail" => tab.click(if rng.chance(0.5) { "Turtle Pass" } else { "Lantern Lagoon" })
      else => tab.press(step)
    }

    now = tab.count(css(".knob"))
    if step is "g" | "x" and now != gaps { touched[chosen_slice(tab)] = now }
    if now > 0 {
      expect tab.attribute(css(".current"), "aria-label") == "Gap {touched[chosen_slice(tab)]}"
    }
  }
}

// Two reefs can have a shell of the same name.
fn chosen_slice(tab: BrowserTab) -> Text { text(tab, "[aria-selected=true], .chosen b") }

test "the arrows move the gap that has the focus, even after another is added" {
  tab = open_tab("/")
  tab.press("g")
  tab.press_in("Gap 1", "g")
  tab.press("left")
  expect tab.attribute("Gap 1", "aria-valuenow") == "18"
  expect tab.attribute("Gap 2", "aria-valuenow") == "19"
}

test "a gap that's added, moved and removed leaves a match as it was" {
  tab = open_tab("/")
  slide_to(tab, 1971)
  tab.click("Add gap")
  for _ in 0..3 { tab.click("Move gap earlier") }
  tab.click("Remove gap")
  expect years(tab, "Nacre") == "1971–2008"
  expect text(tab, ".chosen .overlap") == "scores 88 with the record, 24 years"

  slide_to(tab, 1989)
  tab.click("Add gap")
  tab.click("Remove gap")
  expect years(tab, "Nacre") == "1989–2026"
}

test "removing a gap leaves a match as it was, even after a reload or a look at another reef" {
  tab = open_tab("/")
  slide_to(tab, 1971)
  tab.click("Add gap")
  if each(true, false) { tab.reload() } else { tab.click("Turtle Pass") }
  tab.click("Lantern Lagoon")
  tab.click("Remove gap")
  expect years(tab, "Nacre") == "1971–2008" and text(tab, ".gauge") == "88"
}

test "a gap can be tried at the very start of the century" {
  tab = open_tab("/")
  date_all_but_sable(tab)
  tab.click("Flip")
  slide_to(tab, 1927)
  tab.click("Add gap")
  tab.click("Remove gap")
  expect years(tab, "Sable") == "1927–1962"
  expect text(tab, ".chosen .overlap") == "scores 95 with the record, 21 years"
  tab.click("Add to record")
  expect text(tab, ".progress") == "100 of 100 years"
}

test "a second gap can be tried without disturbing the first" {
  tab = open_tab("/")
  match_fathom(tab)
  tab.click("Add gap")
  tab.click("Remove gap")
  expect years(tab, "Fathom") == "1942–1977" and gap_year(tab, 1) == "1963"
  expect text(tab, ".gauge") == "95"
}

fn open_with_nacre_dated() -> BrowserTab {
  tab = open_tab("/")
  slide_to(tab, 1971)
  tab.press("a")
  tab
}

test "removing a gap, as a refusal says to, keeps the overlap that it called right" {
  set_time_limit(120s)
  tab = open_with_nacre_dated()
  for key in ["g", "f"] { tab.press(key) }
  slide_to(tab, 1954)
  move_gap_to(tab, 1965)
  tab.press("a")
  expect years(tab, "Ripple") == "1954–1994" and text(tab, ".gauge") == "91"
  expect text(tab, ".advice").starts_with("The overlap is right")

  tab.press("x")
  expect years(tab, "Ripple") == "1955–1994"
  expect reading(tab) == "91 | Convincing Ripple shares 24 years with the record"
  tab.press("a")
  expect text(tab, ".progress") == "72 of 100 years"
}

test "a gap that's older than the record only closes another way while its strip convinces" {
  set_time_limit(120s)
  tab = open_with_nacre_dated()
  tab.press("f")
  slide_to(tab, 1954)
  tab.press("g")
  expect years(tab, "Ripple") == "1954–1994"
  move_gap_to(tab, 1965)
  compare_with(tab, each("The record", "Sable"))
  tab.press("x")
  compare_with(tab, "The record")
  expect years(tab, "Ripple") == "1955–1994" and text(tab, ".gauge") == "91"

  tab.press("g")
  expect years(tab, "Ripple") == "1955–1995"
  move_gap_to(tab, 1965)
  expect text(tab, ".headline strong") == "No match"
  tab.press("x")
  expect years(tab, "Ripple") == "1955–1994"
}

test "removing a gap that's older than the record leaves the other gap in its year" {
  set_time_limit(120s)
  tab = open_tab("/")
  tab.click("The Outer Wall")
  date_by_hints(tab, ["Bosun"])
  put(tab, "Sable", 1907, flips: true, gaps: [1911, 1923])
  matched = "88 | Convincing Sable shares 20 years with the record"
  tab.press("a")
  expect years(tab, "Sable") == "1907–1936" and reading(tab) == matched
  expect text(tab, ".advice").starts_with("The overlap is right")

  expect gap_year(tab, 1) == "1911"
  tab.click("Gap 1")
  tab.press("x")
  expect years(tab, "Sable") == "1908–1936" and reading(tab) == matched
  expect tab.count(css(".knob")) == 1 and gap_year(tab, 1) == "1923"
}
