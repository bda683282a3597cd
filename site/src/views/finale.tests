import test_tabs { css, open_tab }
import ../player { chosen_grip, date_all_but_sable, date_one_by_hints, date_the_lagoon, text }

with test_tabs

test "a wrong guess is explained, and the right one reveals the storm" {
  tab = open_tab("/")
  date_the_lagoon(tab)
  expect text(tab, ".progress") == "100 of 100 years"
  expect text(tab, ".guesses button") == "1944 | 1947 | 1952 | 1975 | 1981 | 1990 | Just show me"

  tab.click("1975")
  expect tab.has_text(css(".advice"), "Only Nacre was scarred in 1975, while 2 neighbors grew on")
  expect tab.count(css(".year")) == 0

  tab.click("1952")
  expect text(tab, ".year, .finale dd") == "1952 | 1930 | 1963 | 3"
  expect tab.has_text(css(".story"), "both of your clams that were alive, 33 years before Barnaby")
}

test "the storm's mark runs through just the two scars that it made" {
  tab = open_tab("/")
  tab.set_reduced_motion(true)
  date_the_lagoon(tab)
  tab.click("Just show me")
  mark = tab.bounding_box(css(".year-mark"))
  expect tab.bounding_boxes(css(".scar")).count(scar => scar.overlaps(mark)) == 2
}

test "the ending is kept, and doesn't follow the player to the next reef" {
  tab = open_tab("/")
  date_the_lagoon(tab)
  tab.click("1944")
  tab.click("Just show me")
  tab.click("Sail to Turtle Pass")
  expect tab.count(css(".year-mark, .finale")) == 0
  tab.reload()
  tab.click("Lantern Lagoon")
  expect text(tab, ".year") == "1952"
}

test "a double click on the last shell doesn't give the storm away" {
  tab = open_tab("/")
  date_all_but_sable(tab)
  for key in ["f", "h"] { tab.press(key) }
  tab.double_click("Add to record")
  expect tab.is_visible("Just show me")
}

test "the storm's question opens with its own instruction, even after a hint" {
  tab = open_tab("/")
  date_all_but_sable(tab)
  for button in ["Hint", "Hint", "Add to record"] { tab.click(button) }
  expect text(tab, ".advice")
    == "Look at the red scars. A fish’s bite marks one clam, but a storm marks every clam alive."
  tab.click("1975")
  expect tab.has_text(css(".advice"), "That was just a bite.")
}

test "a right guess outlasts a reload" {
  tab = open_tab("/")
  date_the_lagoon(tab)
  tab.click("1952")
  tab.reload()
  expect text(tab, ".year") == "1952"
}

test "the last reef's ending leads to new shells, with no question about losing the record" {
  tab = open_tab("/")
  tab.click("The Outer Wall")
  for _ in 0..7 {
    tab.focus(chosen_grip)
    date_one_by_hints(tab)
  }

  tab.click("Just show me")
  tab.click("Dive again")
  expect tab.count(css("dialog")) == 0 and tab.count(css(".dated")) == 1
}

test "the Outer Wall's ending counts one unharmed neighbor, and four clams in the storm" {
  set_time_limit(120s)
  tab = open_tab("/")
  tab.click("The Outer Wall")
  for _ in 0..7 { date_one_by_hints(tab) }
  tab.click("1945")
  expect text(tab, ".advice")
    == "Only Indigo was scarred in 1945, while 1 neighbor grew on unharmed. That was just a bite."

  tab.click("1917")
  expect text(tab, ".story")
    .contains("scarred all 4 of your clams that were alive, 8 years before Indigo was born")
  expect tab.texts(css(".finale dl div"))[..2] == ["Best year 1937", "Leanest year 1878"]
}
