import test_tabs { BrowserTab, css, open_tab, wait }
import ./player {
  all_years, compare_with, date_nacre_and_ripple, every_key, first_year, grip, hints_counted,
  join_nacre_to_ripple, picker, put, raft_marks, reading, slide_to, targets, text, years,
}
import ./pointing { drag, hold, open_screen }

test "a raft keeps its number as it grows, and a new one takes the lowest that's free" {
  var rafts = Rafts([none, none, none, none, none])
  rafts.join(3, 4)
  rafts.join(0, 1)
  rafts.join(0, 2)
  expect rafts.numbers == [2, 2, 2, 1, 1]
  rafts.take_out(4)
  expect rafts.numbers == [2, 2, 2, none, none]
  rafts.take_out(0)
  rafts.join(0, 4)
  expect rafts.numbers == [1, 2, 2, none, 1]
  rafts.join(2, 4)
  expect rafts.members(1) == [0, 1, 2, 4] and rafts.members(3) == [3]
}

test "only a convincing match joins, and the raft is kept" with test_tabs {
  set_time_limit(120s)
  tab = open_tab("/")
  tab.press_in(grip("Ripple"), "f")
  tab.focus(grip("Nacre"))
  compare_with(tab, "Ripple")
  for attempt in [
    (1962, "– | Too short to tell Nacre shares 11 years with Ripple"),
    (1950, "-5 | No match Nacre shares 23 years with Ripple"),
  ] {
    slide_to(tab, attempt.0)
    expect reading(tab) == attempt.1 and tab.is_disabled("Join")
    for key in ["a", "enter"] { tab.press_in(grip("Nacre"), key) }
    expect text(tab, ".advice") == "Nacre needs a convincing match before it can be joined."
    expect raft_marks(tab).is_empty() and tab.is_disabled("Take out")
  }

  slide_to(tab, 1949)
  expect reading(tab) == "90 | Convincing Nacre shares 24 years with Ripple"
  way = each("Join", "a", "enter")
  if way == "Join" { tab.click(way) } else { tab.press(way) }
  expect text(tab, ".advice") == "Nacre is now in a raft with Ripple, and they move as one."
  expect years(tab, "Nacre") == "1949–1986" and years(tab, "Ripple") == "1933–1972"
  expect text(tab, ".lane b") == "Barnaby | Nacre | Ripple | Fathom | Sable"
  expect text(tab, ".progress") == "42 of 100 years"
  expect reading(tab) == "– | Too short to tell Nacre shares 2 years with the record"
  expect targets(tab) == "The record | Fathom | Sable"

  tab.reload()
  tab.click("New shells")
  tab.click("Cancel")
  expect raft_marks(tab) == ["Raft 1, with Ripple", "Raft 1, with Nacre"]
  description = tab.attribute(grip("Ripple"), "aria-describedby") else panic("it's in a raft")
  expect tab.has_text(css("#{description}"), "with Nacre")
}

test "a double click on Join doesn't also date the raft" with test_tabs {
  set_time_limit(120s)
  tab = open_tab("/")
  put(tab, "Ripple", 1955, flips: true)
  put(tab, "Nacre", 1971)
  tab.press("c")
  tab.double_click("Join")
  expect raft_marks(tab).size == 2 and text(tab, ".progress") == "42 of 100 years"
}

fn join_to(tab: BrowserTab, target: Str, expected: Str) {
  compare_with(tab, target)
  expect reading(tab) == expected
  tab.click("Join")
}

// Joins every loose strip in Turtle Pass, and leaves Nacre chosen.
fn build_raft_of_five(tab: BrowserTab) {
  tab.click("Turtle Pass")
  put(tab, "Opal", 1951)
  put(tab, "Indigo", 1939, flips: true)
  join_to(tab, "Opal", "89 | Convincing Indigo shares 21 years with Opal")
  put(tab, "Wobble", 1912, flips: true, gaps: [1935])
  put(tab, "Fathom", 1900, gaps: [1919])
  join_to(tab, "Wobble", "84 | Convincing Fathom shares 20 years with Wobble")
  expect raft_marks(tab)
    == ["Raft 2, with Wobble", "Raft 1, with Opal", "Raft 1, with Indigo", "Raft 2, with Fathom"]

  put(tab, "Nacre", 1924, gaps: [1950])
  expect text(tab, ".lane:last-child .overlap") == "scores 90 with Nacre, 20 years"
  join_to(tab, "Wobble", "92 | Convincing Nacre shares 20 years with Wobble’s raft")
  join_to(tab, "Opal", "95 | Convincing Nacre shares 20 years with Opal’s raft")
  expect raft_marks(tab)[2] == "Raft 1, with Fathom, Indigo, Opal and Wobble"
}

test "taking out the strip that linked two rafts leaves the rest joined" with test_tabs {
  set_time_limit(120s)
  tab = open_tab("/")
  build_raft_of_five(tab)
  tab.click("Take out")
  tab.reload()
  tab.press_in(grip("Opal"), "right")
  expect ["Opal", "Indigo", "Wobble", "Fathom", "Nacre"].map(name => years(tab, name) else "")
    == ["1952–1981", "1940–1972", "1913–1945", "1901–1933", "1924–1959"]
}

test "a joined strip's gaps can't be changed, and no advice says to move them" with test_tabs {
  set_time_limit(120s)
  tab = open_tab("/")
  join_nacre_to_ripple(tab)
  slide_to(tab, 1971)
  put(tab, "Sable", 1927, flips: true)
  put(tab, "Fathom", 1942, gaps: [1964])
  compare_with(tab, "Sable")
  tab.click("Join")
  before = tab.attribute(css(".trace"), "d")
  for way in [
    "Add gap", "Move gap earlier", "Move gap later", "Remove gap", "Gap 1", "g", ",", ".", "x",
    "left",
  ] {
    compare_with(tab, "The record")
    compare_with(tab, "Nacre")
    expect text(tab, ".advice") == "The good and lean years line up. Join Fathom to Nacre’s raft."
    if way.has(' ') { tab.click(way) } else { tab.press_in("Gap 1", way) }
    expect text(tab, ".advice").starts_with("Take Fathom out of its raft first.")
    expect tab.attribute(css(".trace"), "d") == before
  }
}

test "two tabs work on the same raft" with test_tabs {
  set_time_limit(120s)
  (tab, other) = (open_tab("/"), open_tab("/"))
  compare_with(other, "Ripple")
  join_nacre_to_ripple(tab)
  expect reading(other) == "– | Too short to tell Nacre shares 2 years with the record"
  other.press("right")
  expect years(tab, "Ripple") == "1934–1973"
  tab.press("t")
  other.press("right")
  expect years(tab, "Ripple") == "1934–1973" and years(tab, "Nacre") == "1951–1988"
}

test "a raft slides, flips and is dragged as one, and is dated through its newer strip"
    with test_tabs {
  set_time_limit(120s)
  tab = open_tab("/")
  tab.set_reduced_motion(true)
  join_nacre_to_ripple(tab)
  tab.press("shift+left")
  expect years(tab, "Ripple") == "1927–1966" and years(tab, "Nacre") == "1943–1980"
  tab.click("Flip")
  expect years(tab, "Ripple") == "1941–1980" and years(tab, "Nacre") == "1927–1964"
  expect text(tab, ".lane:has(.flipped) b") == "Nacre"
  expect text(tab, ".lane:nth-child(3) .overlap") == "scores 90 with Nacre, 24 years"
  tab.press("g")
  expect tab.count(css(".gap")) == 0
  expect text(tab, ".advice").starts_with("Take Nacre out of its raft first.")
  tab.click("Flip")

  // The raft waits at the century's end for the pointer to come back, and Escape undoes it all.
  for is_canceled in [true, false] {
    held = hold(tab, grip("Ripple"))
    held.move_by(90.0)
    expect years(tab, "Ripple") == "1973–2012" and years(tab, "Nacre") == "1989–2026"
    held.move_by(28.0)
    if is_canceled { tab.press("escape") }
    held.let_go()
    expect years(tab, "Nacre") == if is_canceled { "1943–1980" } else { "1971–2008" }
  }

  expect years(tab, "Ripple") == "1955–1994"
  expect reading(tab) == "– | Too short to tell Ripple shares 10 years with the record"
  tab.press("a")
  expect text(tab, ".dated b") == "Barnaby" and raft_marks(tab).size == 2
  tab.focus(grip("Nacre"))
  expect reading(tab) == "88 | Convincing Nacre shares 24 years with the record"
  tab.click("Add to record")
  expect text(tab, ".dated b") == "Barnaby | Nacre | Ripple" and raft_marks(tab).is_empty()
  expect text(tab, ".advice")
    == "Nacre lived 1971–2008, and is now in the record with Ripple. Try Fathom next."
}

test "a strip with a wrong gap is left, and so is one that only it reaches" with test_tabs {
  set_time_limit(120s)
  tab = open_tab("/")
  join_nacre_to_ripple(tab)
  slide_to(tab, 1971)
  put(tab, "Fathom", 1942, gaps: [1964])
  join_to(tab, "Nacre", "89 | Convincing Fathom shares 22 years with Nacre’s raft")
  put(tab, "Sable", 1927, flips: true)
  join_to(tab, "Nacre", "95 | Convincing Sable shares 21 years with Nacre’s raft")
  tab.press_in(grip("Nacre"), "a")
  expect text(tab, ".advice")
    == "Nacre lived 1971–2008, and is now in the record with Ripple. Fathom and Sable were left, still joined. Try Fathom next."
  expect years(tab, "Fathom") == "1942–1977" and years(tab, "Sable") == "1927–1962"
  expect raft_marks(tab) == ["Raft 1, with Sable", "Raft 1, with Fathom"]

  tab.press("t")
  expect raft_marks(tab).is_empty()
  tab.press(",")
  expect tab.attribute("Gap 1", "aria-valuetext") == "1963"
  tab.click("Add to record")
  expect text(tab, ".dated b") == "Barnaby | Nacre | Ripple | Fathom"
}

test "a raft of five is dated at once, and the storm's question opens" with test_tabs {
  set_time_limit(120s)
  tab = open_tab("/")
  build_raft_of_five(tab)
  tab.press("shift+left")
  expect years(tab, "Fathom") == "1895–1927" and years(tab, "Opal") == "1946–1975"
  tab.press_in(grip("Opal"), "a")
  expect tab.is_visible("The century is whole. When did the great storm strike?")
  expect text(tab, ".advice").starts_with(
    "Opal lived 1946–1975, and is now in the record with Indigo, Nacre, Wobble and Fathom. Look at the red scars."
  )
}

test "hints flip and slide a backward raft, and take a strip out to mend its gaps" with test_tabs {
  set_time_limit(120s)
  tab = open_tab("/")
  tab.click("The Outer Wall")
  put(tab, "Drift", 1885)
  join_to(tab, "Sable", "91 | Convincing Drift shares 12 years with Sable")
  tab.press_in(grip("Sable"), "h")
  expect years(tab, "Drift") == "1869–1898" and years(tab, "Sable") == "1887–1914"
  tab.press("h")
  expect years(tab, "Drift") == "1891–1920" and years(tab, "Sable") == "1909–1936"
  expect text(tab, ".advice") == "Sable’s newest band is now in the right year."
  expect raft_marks(tab).size == 2
  tab.press("h")
  expect years(tab, "Drift") == "1891–1920" and years(tab, "Sable") == "1908–1936"
  expect tab.attribute("Gap 1", "aria-valuetext") == "1923" and raft_marks(tab).is_empty()
  expect text(tab, ".advice")
    == "Sable was taken out of its raft. Sable skipped 1 year. Every band is now in its place."
  expect hints_counted(tab, :wall) == 3
}

test "a hint takes a strip out of a raft that has no room to slide" with test_tabs {
  set_time_limit(120s)
  tab = open_tab("/")
  date_nacre_and_ripple(tab)
  put(tab, "Fathom", 1947, gaps: [1968])
  put(tab, "Sable", 1931, flips: true, gaps: [1935])
  join_to(tab, "Fathom", "95 | Convincing Sable shares 21 years with Fathom")
  tab.press_in(grip("Fathom"), "h")
  expect years(tab, "Fathom") == "1942–1977" and years(tab, "Sable") == "1931–1967"
  expect text(tab, ".advice")
    == "Fathom was taken out of its raft. Fathom’s newest band is now in the right year."
}

// The claim in game.stet that every finished move is saved is tested after each of these steps.
test "a key that ends a raft's drag leaves it rigid, and saved" with test_tabs {
  set_time_limit(120s)
  tab = open_tab("/")
  tab.set_reduced_motion(true)
  join_nacre_to_ripple(tab)
  for turn, key in every_key() {
    // These two take the strip out of its raft.
    if key == "t" or key == "r" { continue }
    held = hold(tab, grip("Nacre"))
    held.move_to(if turn % 2 == 0 { 95.0 } else { 2.0 })
    tab.press(key)
    held.let_go()
    (nacre, ripple) = (first_year(tab, grip("Nacre")), first_year(tab, grip("Ripple")))
    expect nacre - ripple == if text(tab, ".lane:has(.flipped) b") == "Ripple" { 16 } else { -14 }
    expect raft_marks(tab).size == 2
  }
}

test "on a phone, a raft is made, dragged and taken apart by touch" with test_tabs {
  set_time_limit(120s)
  tab = open_screen(390, 760)
  dock = tab.bounding_box(css(".dock"))
  for control in [
    grip("Ripple"),
    "Flip",
    grip("Nacre"),
    picker,
    css("[role=menuitemradio]", text: "Ripple"),
  ] {
    tab.tap(control)
    wait(500ms)
  }

  for _ in 0..11 { tab.tap("Slide later") }
  tab.tap("Join")
  wait(500ms)
  expect raft_marks(tab).size == 2 and tab.bounding_box(css(".dock")).height == dock.height
  expect tab.bounding_boxes(css(".flag, .tools button"))
    .all(box => box.x >= 0.0 and box.x + box.width <= 390.0)

  drag(tab, grip("Ripple"), 10.0, pointer: :finger)
  expect years(tab, "Ripple") == "1943–1982" and years(tab, "Nacre") == "1959–1996"

  for control in ["Take out", "Slide later"] { tab.tap(control) }
  expect years(tab, "Ripple") == "1944–1983" and years(tab, "Nacre") == "1959–1996"
  expect raft_marks(tab).is_empty() and not tab.overflows_horizontally(css("html"))
}

test "on a phone, a finger can't drag a joined strip's gap" with test_tabs {
  set_time_limit(120s)
  tab = open_screen(390, 844)
  date_nacre_and_ripple(tab)
  put(tab, "Sable", 1927, flips: true)
  put(tab, "Fathom", 1942, gaps: [1963])
  compare_with(tab, "Sable")
  expect reading(tab) == "95 | Convincing Fathom shares 21 years with Sable"
  expect text(tab, ".advice")
    == "Move the gap to where the score peaks, and then join Fathom to Sable."

  tab.tap("Join")
  wait(100ms)
  drag(tab, "Gap 1", 4.0, pointer: :finger)
  expect all_years(tab) == ["Fathom 1942–1977", "Sable 1927–1962"]
  expect first_year(tab, "Gap 1") == 1963
  expect text(tab, ".advice")
    == "Take Fathom out of its raft first. A joined slice’s gaps can’t be changed."
}

test "T ends a raft's drag, and leaves both strips where they had been dragged to" with test_tabs {
  set_time_limit(120s)
  tab = open_screen(1280, 800, pointer: :mouse)
  join_nacre_to_ripple(tab)
  held = hold(tab, grip("Nacre"))
  held.move_by(10.0)
  tab.press("t")
  held.move_by(30.0)
  held.let_go()
  expect years(tab, "Nacre") == "1959–1996" and years(tab, "Ripple") == "1943–1982"
  expect text(tab, ".advice") == "Nacre is out of its raft, and moves by itself again."
  tab.reload()
  expect years(tab, "Nacre") == "1959–1996" and years(tab, "Ripple") == "1943–1982"
  expect raft_marks(tab).is_empty()
}
