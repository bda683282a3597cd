import test_tabs { css, open_tab }
import ../player { date_the_lagoon }

test "the reef shows only what has been dated, and the storm only at the end" with test_tabs {
  tab = open_tab("/")
  expect tab.count(css(".coral")) == 42 and tab.count(css(".clam")) == 1
  expect tab.has_text(css(".murk"), "Unknown before 1985")

  date_the_lagoon(tab)
  expect tab.count(css(".coral")) == 100 and tab.count(css(".clam")) == 5
  expect tab.count(css(".tempest, .rubble")) == 0

  // 1952 is 25 years into the century, and a year is 12 wide.
  tab.click("Just show me")
  expect tab.attribute(css(".tempest"), "transform") == "translate(306 0)"
  expect tab.count(css(".rubble")) == 4
}
