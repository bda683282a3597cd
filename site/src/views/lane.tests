import test_tabs { css, open_tab }
import ../player { date_nacre_and_ripple, lanes, slide_to }
import ../pointing { pixels }

with test_tabs

test "the green mark covers the longest run of years that are in step" {
  tab = open_tab("/")
  date_nacre_and_ripple(tab)
  slide_to(tab, 1943)

  // That's 1966 to 1977. In 1965, Fathom's growth is 17 from the record's, which is one too many.
  mark = tab.bounding_box(css(".run"))
  expect (mark.x - tab.bounding_box(lanes).x).is_near(pixels(tab, 39.0), 0.5)
  expect mark.width.is_near(pixels(tab, 12.0), 0.5)
}

test "every strip that overlaps the chosen one is scored against it" {
  tab = open_tab("/")
  expect tab.texts(css(".overlap")) == [
    "scores -26 with Nacre, 35 years",
    "scores -21 with Nacre, 35 years",
    "scores -29 with Nacre, 34 years",
  ]
}
