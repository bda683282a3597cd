import random
import test_tabs { BrowserTab, css, open_blank_tab, open_tab, role }
import ./commands
import ./player {
  chosen_grip, date_nacre_and_ripple, date_one_by_hints, grip, open_save, slide_to, text, years,
}
import ./sites { Site }

with test_tabs

test "dates, slides, flips and gaps all outlast a reload" {
  tab = open_tab("/")
  date_nacre_and_ripple(tab)
  for key in ["f", "g", ",", "right"] { tab.press(key) }
  before = text(tab, ".lanes, .progress, .gauge")
  tab.reload()
  expect text(tab, ".lanes, .progress, .gauge") == before
  expect text(tab, ".progress") == "72 of 100 years"
}

// The page wrote this on a first look at Turtle Pass, when strips didn't yet start by their lanes.
const older_pass = `{"reefs":[{"site":"pass","seed":1,"strips":[`
  + `{"start":60,"is_flipped":false,"gaps":[],"is_dated":true,"pushed_sides":[]},`
  + `{"start":11,"is_flipped":false,"gaps":[],"is_dated":false,"pushed_sides":[]},`
  + `{"start":6,"is_flipped":false,"gaps":[],"is_dated":false,"pushed_sides":[]},`
  + `{"start":14,"is_flipped":false,"gaps":[],"is_dated":false,"pushed_sides":[]},`
  + `{"start":9,"is_flipped":false,"gaps":[],"is_dated":false,"pushed_sides":[]},`
  + `{"start":4,"is_flipped":false,"gaps":[],"is_dated":false,"pushed_sides":[]}`
  + `],"hints_used":0,"is_storm_revealed":false}]}`

test "strips stay where an older save has them, though they were never moved" {
  tab = open_save(older_pass)
  expect years(tab, "Opal") == "1906–1935" and years(tab, "Fathom") == "1899–1930"
}

test "a strip from an older save is put back where a fresh reef has it today" {
  tab = open_save(older_pass)
  tab.press_in(grip("Opal"), "r")
  expect years(tab, "Opal") == "1904–1933" and years(tab, "Fathom") == "1899–1930"
}

test "two tabs keep each other's work" {
  first = open_tab("/")
  second = open_tab("/")
  slide_to(first, 1971)
  first.click("Add to record")
  second.click("Slide later")
  first.reload()
  expect text(first, ".progress") == "56 of 100 years" and years(first, "Ripple") == "1934–1973"
}

test "the game can be played when its storage is damaged and full" {
  tab = open_blank_tab()
  tab.store(:local, "clamshells", "[oops")
  tab.set_storage_full(true)
  tab.visit("/")
  date_nacre_and_ripple(tab)
  tab.click("Turtle Pass")
  tab.click("Lantern Lagoon")
  expect text(tab, ".progress") == "72 of 100 years"
}

test "a tab that can't save says so" {
  tab = open_tab("/")
  tab.set_storage_full(true)
  tab.press("right")
  expect tab.has_text(role(:alert), "couldn't be saved")
}

test "clearing the storage starts an open game over" {
  tab = open_tab("/")
  date_nacre_and_ripple(tab)
  tab.store(:local, "clamshells", none)
  expect text(tab, ".progress") == "42 of 100 years" and years(tab, "Nacre") == "1938–1975"
}

test "each reef keeps its own progress, and the last one visited opens again" {
  tab = open_tab("/")
  date_nacre_and_ripple(tab)
  tab.click("The Outer Wall")
  tab.reload()
  expect tab.count(css(".lane")) == 8 and tab.has_text(css(".dated .title"), "1925–1961")
  tab.click("Lantern Lagoon")
  expect text(tab, ".progress") == "72 of 100 years"
}

test "the arrows that change reefs don't also slide a strip" {
  tab = open_tab("/")
  tab.press_in("Lantern Lagoon", "right")
  expect tab.count(css(".lane")) == 6
  tab.press("left")
  expect years(tab, "Nacre") == "1938–1975"
}

test "new shells replace a record only once the player agrees" {
  tab = open_tab("/")
  date_nacre_and_ripple(tab)
  names = text(tab, ".tag b")
  tab.click("New shells")
  tab.click("Cancel")
  expect tab.count(css(".dated")) == 3
  tab.click("New shells")
  tab.click("Start over")
  tab.reload()
  expect tab.count(css(".dated")) == 1 and text(tab, ".tag b") != names
}

// The record's bands and the dated strips' years, as they're drawn.
fn settled_work(tab: BrowserTab) -> List<Text> {
  outlines = List.filled_by(tab.count(css(".record .band")), band => {
    tab.attribute(css(".record g:nth-of-type({band + 1}) .band"), "d") else panic("it has a shape")
  })

  tab.texts(css(".dated .title")) + outlines
}

test "at each stage, no key but the one that dates changes the record or a dated strip" {
  set_time_limit(120s)
  visited = each(Site.lagoon, Site.pass)
  var rng = random.new(Int(visited))
  tab = open_tab("/")
  tab.click(visited.title)
  for stage in 1..visited.shell_count {
    expect tab.count(css(".dated")) == stage
    tab.focus(chosen_grip)
    (before, titles) = (settled_work(tab), tab.texts(css(".dated .title")))
    for command in rng.sample(commands.all(), commands.all().size) {
      if command.id != :accept_match { tab.press(command.keys) }
    }

    expect settled_work(tab) == before
    date_one_by_hints(tab)
    expect titles.all(title => tab.texts(css(".dated .title")).has(title))
  }
}
