import test_tabs { BrowserTab, css, open_tab, wait }
import ../player {
  chosen_grip, date_nacre_and_ripple, date_one_by_hints, first_year, grip, lanes, loose_names,
  slide_to, text, years,
}
import ../pointing { hold, pixels }
import ../sites { Site }

with test_tabs

test "a drag snaps to the nearest whole year, and is drawn there" {
  tab = open_tab("/")
  held = hold(tab, grip("Nacre"))
  held.move_by(32.7)
  held.let_go()
  held.move_to(0.5)
  wait(1s)
  expect years(tab, "Nacre") == "1971–2008"
  left = tab.bounding_box(grip("Nacre")).x - tab.bounding_box(lanes).x
  expect left.is_near(pixels(tab, 44.0), 0.5)
}

test "Escape puts a dragged strip back" {
  tab = open_tab("/")
  held = hold(tab, grip("Nacre"))
  held.move_by(10.0)
  expect years(tab, "Nacre") == "1948–1985"
  tab.press("escape")
  held.move_by(30.0)
  held.let_go()
  expect years(tab, "Nacre") == "1938–1975"
}

test "a drag that ends in a refusal outlasts a reload" {
  tab = open_tab("/")
  held = hold(tab, grip("Nacre"))
  held.move_by(30.0)
  tab.press("a")
  held.let_go()
  tab.reload()
  expect years(tab, "Nacre") == "1968–2005"
}

test "a hint's message goes while its strip is still being dragged away" {
  tab = open_tab("/")
  tab.click("Hint")
  tab.click("Hint")
  wait(1s)
  held = hold(tab, grip("Nacre"))

  // This is too little to move the strip, so the message is still true.
  held.move_by(0.3)
  expect text(tab, ".advice") == "Nacre is exactly right. Add it to the record."

  held.move_by(5.0)
  expect years(tab, "Nacre") == "1976–2013" and text(tab, ".headline strong") == "No match"
  expect text(tab, ".advice").starts_with("Keep sliding, or try another shell.")
}

test "a second finger can't take over a drag, and an interrupted one is undone" {
  tab = open_tab("/")
  hold(tab, grip("Nacre"), pointer: :finger).move_by(5.0)
  tab.finger_down(grip("Sable"), 20.0, 20.0, finger: 2)
  tab.finger_move(grip("Sable"), 200.0, 20.0, finger: 2)
  expect years(tab, "Nacre") == "1943–1980" and years(tab, "Sable") == "1936–1971"
  tab.cancel_touch()
  expect years(tab, "Nacre") == "1938–1975"
}

test "the green mark covers the longest run of years that are in step" {
  tab = open_tab("/")
  date_nacre_and_ripple(tab)
  slide_to(tab, 1943)

  // That's 1966 to 1977. In 1965, Fathom's growth is 17 from the record's, which is one too many.
  mark = tab.bounding_box(css(".run"))
  expect (mark.x - tab.bounding_box(lanes).x).is_near(pixels(tab, 39.0), 0.5)
  expect mark.width.is_near(pixels(tab, 12.0), 0.5)
}

fn top_of(tab: BrowserTab, name: Str) -> F64 { tab.bounding_box(css(".tag b", text: name)).y }

test "a harder reef hides which shell is next, and moves it up once it's dated" {
  tab = open_tab("/")
  tab.set_reduced_motion(true)
  tab.click("The Outer Wall")
  expect text(tab, ".chosen b") == "Barnaby" and top_of(tab, "Barnaby") < top_of(tab, "Bosun")
  date_one_by_hints(tab)
  expect top_of(tab, "Indigo") < top_of(tab, "Bosun") < top_of(tab, "Barnaby")
}

// Each loose strip's name and first year, from the top of the bench down.
fn starts(tab: BrowserTab) -> Text {
  loose_names(tab).map(name => "{name} {first_year(tab, grip(name))}").join(", ")
}

test "where a strip starts doesn't give away its turn" {
  tab = open_tab("/")
  expect starts(tab) == "Nacre 1938, Ripple 1933, Fathom 1941, Sable 1936"
  tab.click("Turtle Pass")
  expect starts(tab) == "Fathom 1906, Indigo 1901, Nacre 1909, Opal 1904, Wobble 1899"
  tab.click("The Outer Wall")
  expect starts(tab)
    == "Barnaby 1873, Bosun 1868, Drift 1876, Duchess 1871, Fathom 1866, Luna 1874, Sable 1869"
}

test "new shells start by their lanes too" {
  site = each(Site.lagoon, Site.pass, Site.wall)
  tab = open_tab("/")
  tab.click(site.title)
  tab.click("New shells")
  years_in = loose_names(tab).map(name => tab.attribute(grip(name), "aria-valuenow") else "")
  expect years_in.join(" ")
    == ["11", "6", "14", "9", "4", "12", "7"][..site.shell_count - 1].join(" ")
}

test "Tab goes down the bench, and doesn't give away which shell is next" {
  tab = open_tab("/")
  tab.click("The Outer Wall")
  tab.press_in(grip("Barnaby"), "tab")
  expect text(tab, ".chosen b") == "Bosun"
}

test "at each stage of a harder reef, the page lists the dated shells and then the rest by name" {
  site = each(Site.pass, Site.wall)
  tab = open_tab("/")
  tab.click(site.title)
  tab.click("New shells")
  for stage in 1..site.shell_count {
    (dated, loose) = (tab.texts(css(".dated b")), loose_names(tab))
    expect dated.size == stage and tab.texts(css(".lane b")) == dated + loose.sorted()
    tab.focus(chosen_grip)
    date_one_by_hints(tab)
  }
}
