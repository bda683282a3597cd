// Which lane each strip lies in, and where it starts.
import test_tabs { BrowserTab, css, open_tab }
import ./player { chosen_grip, date_one_by_hints, first_year, grip, loose_names, text }
import ./sites { Site }

with test_tabs

fn top_of(tab: BrowserTab, name: Str) -> F64 { tab.bounding_box(css(".tag b", text: name)).y }

test "a harder reef hides which shell is next, and moves it up once it's dated" {
  tab = open_tab("/")
  tab.set_reduced_motion(true)
  tab.click("The Outer Wall")
  expect text(tab, ".chosen b") == "Barnaby" and top_of(tab, "Barnaby") < top_of(tab, "Bosun")
  date_one_by_hints(tab)
  expect top_of(tab, "Indigo") < top_of(tab, "Bosun") < top_of(tab, "Barnaby")
}

// Each loose strip's name and first year, from the top of the bench down.
fn starts(tab: BrowserTab) -> Text {
  loose_names(tab).map(name => "{name} {first_year(tab, grip(name))}").join(", ")
}

test "where a strip starts doesn't give away its turn" {
  tab = open_tab("/")
  expect starts(tab) == "Nacre 1938, Ripple 1933, Fathom 1941, Sable 1936"
  tab.click("Turtle Pass")
  expect starts(tab) == "Fathom 1906, Indigo 1901, Nacre 1909, Opal 1904, Wobble 1899"
  tab.click("The Outer Wall")
  expect starts(tab)
    == "Barnaby 1873, Bosun 1868, Drift 1876, Duchess 1871, Fathom 1866, Luna 1874, Sable 1869"
}

test "new shells start by their lanes too" {
  site = each(Site.lagoon, Site.pass, Site.wall)
  tab = open_tab("/")
  tab.click(site.title)
  tab.click("New shells")
  years_in = loose_names(tab).map(name => tab.attribute(grip(name), "aria-valuenow") else "")
  expect years_in.join(" ")
    == ["11", "6", "14", "9", "4", "12", "7"][..site.shell_count - 1].join(" ")
}

test "Tab goes down the bench, and doesn't give away which shell is next" {
  tab = open_tab("/")
  tab.click("The Outer Wall")
  tab.press_in(grip("Barnaby"), "tab")
  expect text(tab, ".chosen b") == "Bosun"
}

test "at each stage of a harder reef, the page lists the dated shells and then the rest by name" {
  set_time_limit(120s)
  site = each(Site.pass, Site.wall)
  tab = open_tab("/")
  tab.click(site.title)
  tab.click("New shells")
  for stage in 1..site.shell_count {
    (dated, loose) = (tab.texts(css(".dated b")), loose_names(tab))
    expect dated.size == stage and tab.texts(css(".lane b")) == dated + loose.sorted()
    tab.focus(chosen_grip)
    date_one_by_hints(tab)
  }
}
