// The scores here were worked out from the shells' widths, with Python's `statistics.correlation`.
import test_tabs { css, open_tab }
import ../player {
  date_nacre_and_ripple, grip, match_fathom, put_at, reading, slide_to, text, years,
}

with test_tabs

test "the score follows the strip, and only convinces in one place" {
  tab = open_tab("/")
  expect text(tab, ".headline") == "No overlap Nacre shares 0 years with the record"
  slide_to(tab, 1972)
  expect reading(tab) == "-8 | No match Nacre shares 25 years with the record"
  tab.click("Slide earlier")
  expect reading(tab) == "88 | Convincing Nacre shares 24 years with the record"
  expect tab.attribute(css(".filled"), "stroke-dasharray") == "88 200"
  tab.click("Flip")
  expect text(tab, ".gauge") == "-17"
  expect tab.attribute(css(".filled"), "stroke-dasharray") == "0 200"
}

test "a short overlap gets no score" {
  tab = open_tab("/")
  slide_to(tab, 1958)
  expect text(tab, ".headline") == "Too short to tell Nacre shares 11 years with the record"
  expect text(tab, ".chosen .overlap, .gauge") == "only 11 years with the record | –"
  tab.click("Slide later")
  expect text(tab, ".gauge") != "–"
}

test "every strip that overlaps the chosen one is scored against it" {
  tab = open_tab("/")
  expect tab.texts(css(".overlap")) == [
    "scores -26 with Nacre, 35 years",
    "scores -21 with Nacre, 35 years",
    "scores -29 with Nacre, 34 years",
  ]
}

test "the line over the record is the chosen strip's relative growth" {
  tab = open_tab("/")
  slide_to(tab, 1971)

  // Nacre's growth begins with 71 and 140, and ends with 109.
  line = tab.attribute(css(".trace"), "d") else ""
  expect line.starts_with("M534 48.5L546 14.0") and line.ends_with("L978 29.5")
  tab.press("f")
  flipped = tab.attribute(css(".trace"), "d") else ""
  expect flipped.starts_with("M534 29.5") and flipped.ends_with("L966 14.0L978 48.5")
}

test "a convincing strip joins the record once, and can't be moved again" {
  tab = open_tab("/")
  slide_to(tab, 1971)
  expect tab.count(grip("Nacre")) == 1
  tab.double_click("Add to record")
  expect text(tab, ".progress") == "56 of 100 years" and tab.count(grip("Nacre")) == 0
  expect text(tab, ".advice") == "Nacre lived 1971–2008, and is now in the record. Try Ripple next."
}

test "a strip in its true place is refused while its overlap is short" {
  tab = open_tab("/")
  tab.press_in(grip("Ripple"), "f")
  slide_to(tab, 1955)
  expect text(tab, ".headline") == "Too short to tell Ripple shares 10 years with the record"
  expect tab.is_disabled("Add to record")
  tab.press("enter")
  expect text(tab, ".advice") == "Ripple needs a convincing match before it can join the record."
  expect text(tab, ".progress") == "42 of 100 years"
}

test "a shell can be dated before its turn" {
  tab = open_tab("/")
  tab.click("The Outer Wall")
  tab.press_in(grip("Sable"), "f")
  put_at(tab, 1908, gaps: [1923])
  expect reading(tab) == "87 | Convincing Sable shares 12 years with the record"
  tab.click("Add to record")
  expect text(tab, ".advice").starts_with("Sable lived 1908–1936, and is now in the record.")
  expect text(tab, ".dated b") == "Indigo | Sable" and tab.count(grip("Bosun")) == 1
}

test "the page leads the player to a skipped year" {
  tab = open_tab("/")
  date_nacre_and_ripple(tab)
  slide_to(tab, 1943)
  expect text(tab, ".gauge") == "39" and tab.has_text(css(".advice"), "If Fathom skipped a year")

  tab.click("Add gap")
  expect years(tab, "Fathom") == "1942–1977" and text(tab, ".gauge") == "89"
  tab.click("Add to record")
  expect tab.has_text(css(".advice"), "finds 3 bands in the wrong year")

  for _ in 0..3 { tab.click("Move gap earlier") }
  expect text(tab, ".gauge") == "95"
  tab.click("Add to record")
  expect text(tab, ".progress") == "85 of 100 years"
}

test "hints pick a shell that can be dated, and then mend one thing at a time" {
  tab = open_tab("/")
  tab.focus(grip("Sable"))
  tab.click("Hint")
  expect text(tab, ".chosen b") == "Nacre" and years(tab, "Nacre") == "1938–1975"
  tab.click("Hint")
  expect years(tab, "Nacre") == "1971–2008"
  tab.click("Add to record")
  tab.click("Hint")
  expect text(tab, ".advice") == "Ripple was lying backward, and is now the right way round."
  expect years(tab, "Ripple") == "1933–1972"
}

test "a hint that slides a strip keeps a gap that's right" {
  tab = open_tab("/")
  match_fathom(tab)
  slide_to(tab, 1943)
  tab.click("Hint")
  expect years(tab, "Fathom") == "1942–1977" and tab.attribute("Gap 1", "aria-valuetext") == "1963"
  expect text(tab, ".gauge, .advice") == "95 | Fathom’s newest band is now in the right year."
  tab.click("Add to record")
  expect text(tab, ".progress") == "85 of 100 years"
}

test "a hint that slides a strip says when it takes away wrong gaps" {
  tab = open_tab("/")
  for key in ["g", "g", "h"] { tab.press(key) }
  expect years(tab, "Nacre") == "1971–2008"
  expect text(tab, ".advice")
    == "Nacre’s newest band is now in the right year. This hint also removed 2 wrong gaps."

  match_fathom(tab)
  for key in ["g", "shift+right", "h"] { tab.press(key) }
  expect years(tab, "Fathom") == "1942–1977" and tab.attribute("Gap 1", "aria-valuetext") == "1963"
  expect text(tab, ".advice")
    == "Fathom’s newest band is now in the right year. This hint also removed 1 wrong gap."
}

test "Turtle Pass says that the record may not reach a shell, even if that one is next" {
  tab = open_tab("/")
  tab.click("Turtle Pass")
  expect text(tab, ".advice")
    == "The record may not reach Fathom yet. Drag it to the right, and try another shell if it fits nowhere."
  tab.focus(grip("Opal"))
  expect text(tab, ".advice")
    == "The record may not reach Opal yet. Drag it to the right, and try another shell if it fits nowhere."
}

test "the lagoon only says to line up its top loose slice" {
  tab = open_tab("/")
  tab.focus(grip("Sable"))
  expect text(tab, ".advice")
    == "The record may not reach Sable yet. Drag it to the right, and try another shell if it fits nowhere."
  tab.focus(grip("Nacre"))
  expect text(tab, ".advice")
    == "Drag Nacre to the right, until its pale and dark bands line up with the record’s."

  slide_to(tab, 1971)
  tab.click("Add to record")
  slide_to(tab, 1927)
  expect years(tab, "Ripple") == "1927–1966" and text(tab, ".advice").starts_with("Drag Ripple to")
  tab.focus(grip("Fathom"))
  slide_to(tab, 1927)
  expect years(tab, "Fathom") == "1927–1961"
  expect text(tab, ".advice").starts_with("The record may not reach Fathom yet.")
}
