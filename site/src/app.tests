import test_tabs { css, open_tab }
import ./player { reading, text, years }

with test_tabs

test "the record starts with the living clam alone" {
  tab = open_tab("/")
  expect tab.texts(css(".progress")) == ["42 of 100 years"]
  expect tab.count(css(".record .band")) == 42
  expect tab.count(css(".lane")) == 5
  expect tab.has_text(css(".dated .title"), "1985–2026")
}

test "README.md's first shell is dated just as it says" {
  tab = open_tab("/")
  expect text(tab, ".chosen b") == "Nacre" and years(tab, "Nacre") == "1938–1975"
  for key in ["shift+right", "right"] {
    for _ in 0..3 { tab.press(key) }
  }

  expect years(tab, "Nacre") == "1971–2008" and reading(tab).starts_with("88 | Convincing")
  tab.click("Add to record")
  expect text(tab, ".advice") == "Nacre lived 1971–2008, and is now in the record. Try Ripple next."
}

test "the help gives the rules, and keys pressed in it don't move a strip" {
  tab = open_tab("/")
  tab.click("How to play")
  expect tab.has_text(css("dialog"), "a score of 75 or more, over at least 12 years")
  expect tab.has_text(css("dialog"), "into a raft, which slides and flips as one")
  tab.click("Keys")
  expect tab.texts(css("dialog dl"))[0].contains("Put back as it started R")
  tab.press("right")
  tab.click("Back to the shells")
  expect tab.count(css("dialog")) == 0 and years(tab, "Nacre") == "1938–1975"
}

test "nothing panics under random use" {
  set_time_limit(120s)
  open_tab("/").run_random_steps(80)
}
