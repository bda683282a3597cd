import test_tabs { BrowserTab, css, open_tab }
import ./player {
  chosen_grip, compare_with, date_nacre_and_ripple, grip, hints_counted, join_nacre_to_ripple, put,
  raft_marks, reading, slide_to, text, years,
}
import ./pointing { hold }

with test_tabs

fn expect_as_mounted(tab: BrowserTab, name: Str, span: Str) {
  expect text(tab, ".chosen b") == name and years(tab, name) == span
  expect tab.count(css(".chosen .flipped, .chosen .gap")) == 0 and tab.is_disabled("Put back")
}

test "a strip that was slid is put back, and the message goes at the next move" {
  tab = open_tab("/")
  before = tab.screen()
  tab.press("r")
  expect tab.is_disabled("Put back") and tab.screen() == before

  slide_to(tab, 1971)
  expect reading(tab) == "88 | Convincing Nacre shares 24 years with the record"
  tab.click("Put back")
  expect_as_mounted(tab, "Nacre", "1938–1975")
  expect reading(tab) == "– | No overlap Nacre shares 0 years with the record"
  expect text(tab, ".advice") == "Nacre is back as it started."
  expect text(tab, ".progress") == "42 of 100 years"

  tab.press("r")
  expect text(tab, ".advice") == "Nacre is back as it started."
  tab.press("right")
  expect years(tab, "Nacre") == "1939–1976" and text(tab, ".notice") == ""
}

test "R undoes a flip and two gaps, moves no other strip, and is saved" {
  tab = open_tab("/")
  date_nacre_and_ripple(tab)
  put(tab, "Sable", 1930)
  put(tab, "Fathom", 1950, flips: true, gaps: [1960, 1970])
  expect tab.count(css(".chosen .flipped, .chosen .gap")) == 3
  tab.press("r")
  for _ in 0..2 {
    expect_as_mounted(tab, "Fathom", "1941–1975")
    expect reading(tab) == "1 | No match Fathom shares 21 years with the record"
    expect years(tab, "Sable") == "1930–1965"
    tab.reload()
  }
}

test "a flip alone can be put back, and putting back keeps the target" {
  tab = open_tab("/")
  tab.press_in(grip("Ripple"), "f")
  expect years(tab, "Ripple") == "1933–1972" and not tab.is_disabled("Put back")
  tab.focus(grip("Nacre"))
  compare_with(tab, "Ripple")
  slide_to(tab, 1949)
  expect reading(tab) == "90 | Convincing Nacre shares 24 years with Ripple"
  tab.press("r")
  expect_as_mounted(tab, "Nacre", "1938–1975")
  expect reading(tab) == "-2 | No match Nacre shares 35 years with Ripple"
  expect text(tab, ".lane:has(.flipped) b") == "Ripple"
}

test "a strip's years outlast a change of lane and a reload, and putting it back is no hint" {
  tab = open_tab("/")
  tab.click("The Outer Wall")
  put(tab, "Bosun", 1916, flips: true)
  tab.click("Add to record")
  expect tab.texts(css(".lane b"))[..3] == ["Indigo", "Bosun", "Barnaby"]
  put(tab, "Barnaby", 1900)
  tab.reload()
  tab.focus(grip("Barnaby"))
  expect years(tab, "Barnaby") == "1900–1928"
  tab.click("Put back")
  expect_as_mounted(tab, "Barnaby", "1873–1901")

  tab.focus(grip("Sable"))
  for _ in 0..3 { tab.press("h") }
  expect years(tab, "Sable") == "1908–1936" and tab.attribute("Gap 1", "aria-valuetext") == "1923"
  expect tab.count(css(".chosen .flipped")) == 1
  tab.click("Put back")
  expect_as_mounted(tab, "Sable", "1869–1896")
  expect hints_counted(tab, :wall) == 3 and text(tab, ".progress") == "46 of 100 years"
}

test "after New shells, a strip goes back to its years on the new reef" {
  tab = open_tab("/")
  tab.click("The Outer Wall")
  names = text(tab, ".lane b")
  tab.click("New shells")
  expect text(tab, ".lane b") != names
  fresh = text(tab, ".lanes")
  tab.focus(chosen_grip)
  for _ in 0..7 {
    for key in ["f", "g", "shift+right", "r", "down"] { tab.press(key) }
  }

  expect text(tab, ".lanes") == fresh
}

test "R ends a drag" {
  tab = open_tab("/")
  held = hold(tab, grip("Nacre"))
  held.move_by(20.0)
  expect years(tab, "Nacre") == "1958–1995"
  tab.press("r")
  expect_as_mounted(tab, "Nacre", "1938–1975")
  held.move_to(95.0)
  held.let_go()
  expect_as_mounted(tab, "Nacre", "1938–1975")
  expect text(tab, ".advice") == "Nacre is back as it started."
}

test "R doesn't end a drag that's still where the strip started" {
  tab = open_tab("/")
  held = hold(tab, grip("Nacre"))
  tab.press("r")
  held.move_to(95.0)
  held.let_go()
  expect years(tab, "Nacre") == "1989–2026"
}

test "a joined strip is taken out and put back, and the rest of its raft stays" {
  tab = open_tab("/")
  join_nacre_to_ripple(tab)
  slide_to(tab, 1971)
  put(tab, "Fathom", 1942, gaps: [1963])
  compare_with(tab, "Nacre")
  tab.click("Join")
  tab.focus(grip("Ripple"))
  compare_with(tab, "Sable")
  tab.click("Put back")
  expect_as_mounted(tab, "Ripple", "1933–1972")
  expect text(tab, ".advice") == "Ripple was taken out of its raft. Ripple is back as it started."
  expect text(tab, ".headline").ends_with("with Sable")
  tab.reload()
  expect years(tab, "Nacre") == "1971–2008" and years(tab, "Fathom") == "1942–1977"
  expect raft_marks(tab) == ["Raft 1, with Fathom", "Raft 1, with Nacre"]
}

test "a joined strip that lies as it started stays in its raft" {
  tab = open_tab("/")
  tab.click("The Outer Wall")
  put(tab, "Drift", 1885)
  compare_with(tab, "Sable")
  tab.click("Join")
  tab.press_in(grip("Sable"), "r")
  expect_as_mounted(tab, "Sable", "1869–1896")
  expect raft_marks(tab) == ["Raft 1, with Sable", "Raft 1, with Drift"]
}

test "R during a raft's drag leaves the others where they had been dragged to" {
  set_time_limit(120s)
  tab = open_tab("/")
  tab.set_reduced_motion(true)
  join_nacre_to_ripple(tab)
  held = hold(tab, grip("Nacre"))
  held.move_by(20.0)
  tab.press("r")
  held.move_to(95.0)
  held.let_go()
  tab.reload()
  expect_as_mounted(tab, "Nacre", "1938–1975")
  expect years(tab, "Ripple") == "1953–1992" and raft_marks(tab).is_empty()
}

test "one tab puts back what another has moved" {
  (tab, other) = (open_tab("/"), open_tab("/"))
  slide_to(other, 1971)
  tab.click("Put back")
  expect_as_mounted(other, "Nacre", "1938–1975")
}
