import test_tabs { css, open_tab }

with test_tabs

test "the record starts with the living clam alone" {
  tab = open_tab("/")
  expect tab.texts(css(".progress")) == ["42 of 100 years"]
  expect tab.count(css(".record .band")) == 42
  expect tab.count(css(".lane")) == 5
  expect tab.has_text(css(".dated .title"), "1985–2026")
}
