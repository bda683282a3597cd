import test_tabs { BoundingBox, BrowserTab, css, open_blank_tab, open_tab, wait }
import ../player { slide_to }
import ../sites { Site }

with test_tabs

fn open_phone() -> BrowserTab {
  tab = open_blank_tab()
  tab.add_touch_screen()
  tab.set_reduced_motion(true)
  tab.resize(390, 760)
  tab.visit("/")
  tab
}

// How many of these are wholly on the screen, and neither cut off by the bench nor under the dock.
fn count_in_view(tab: BrowserTab, selector: Str) -> Int {
  (bench, dock) = (tab.bounding_box(css("#bench")), tab.bounding_box(css(".dock")))
  tab.bounding_boxes(css(selector)).count(box => {
    fits_across = bench.x < box.x and box.x + box.width < bench.x + bench.width
    fits_across and box.y >= 0.0 and box.y + box.height <= dock.y
  })
}

fn expect_something_to_match(tab: BrowserTab) {
  wait(100ms)
  expect count_in_view(tab, ".record .band") >= 12
  expect count_in_view(tab, ".chosen .slice .band") >= 7
}

fn expect_readable_name(tab: BrowserTab) {
  wait(100ms)
  expect count_in_view(tab, ".chosen b") == 1
  name = tab.bounding_box(css(".chosen b"))
  expect not tab.bounding_boxes(css(".slice")).any(slice => slice.overlaps(name))
}

test "on a phone, each reef opens with the record and the chosen strip in view" {
  tab = open_phone()
  expect_something_to_match(tab)
  for site in [Site.pass, Site.wall] {
    tab.click(site.title)
    expect_something_to_match(tab)
  }
}

test "a window that's narrowed to a phone's width still shows them" {
  tab = open_tab("/")
  tab.set_reduced_motion(true)
  tab.resize(390, 760)
  expect_something_to_match(tab)
}

test "on a phone, the chosen strip's name can be read at both ends and in the middle" {
  tab = open_phone()
  for year in [1927, 1971, 1989] {
    slide_to(tab, year)
    expect_readable_name(tab)
  }
}
