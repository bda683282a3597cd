// How the page is laid out on each size of screen. How it scrolls is in views/spotlight.tests.
import test_tabs { BrowserTab, css, wait }
import ./player { chosen_grip, compare_with, open_great_raft, put, raft_marks, reading, slide_to }
import ./pointing { Pointer, count_in_view, open_screen }

with test_tabs

// If the page could scroll sideways, following a strip would take the tools along.
test "the page is never wider than its window" {
  set_time_limit(120s)
  tab = open_screen(320, 700, pointer: each(Pointer.finger, Pointer.mouse))
  for width in 320..=1200 by 20 {
    tab.resize(width, 700)
    expect not tab.overflows_horizontally(css("html"))
  }
}

test "on a phone, the page fits and the bench follows the chosen strip" {
  tab = open_screen(390, 760)
  tab.press("up")
  slide_to(tab, 1985)
  wait(1s)
  expect not tab.overflows_horizontally(css("html"))
  strip = tab.bounding_box(chosen_grip)
  expect strip.x >= 0.0 and strip.x + strip.width <= 390.0
  expect strip.y + strip.height <= tab.bounding_box(css(".dock")).y
}

test "at 1280 by 800, the Outer Wall's eight strips and their names clear the tools" {
  tab = open_screen(1280, 800, pointer: each(Pointer.mouse, Pointer.finger))
  tab.click("The Outer Wall")
  wait(100ms)
  (page, dock) = (tab.bounding_box(css("main")), tab.bounding_box(css(".dock")))
  expect page.y == 0.0 and page.height <= 800.0
  expect tab.bounding_boxes(css(".strip, .tag")).count(box => box.y + box.height <= dock.y) == 16
}

test "the tools leave the chosen strip clear on a small phone and on a tablet" {
  set_time_limit(120s)
  tab = open_screen(390, 760)
  tab.click("The Outer Wall")
  tab.focus(chosen_grip)
  for width in [740, 375, 360, 320] {
    tab.resize(width, 600)
    tab.press("down")
    wait(100ms)
    expect count_in_view(tab, ".chosen b") == 1 and not tab.overflows_horizontally(css("html"))
  }
}

test "the tools take two rows on a phone, and one on a wide tablet" {
  set_time_limit(120s)
  tab = open_screen(390, 760)
  for (width, rows) in [(320, 2), (360, 2), (375, 2), (390, 2), (430, 2), (930, 1)] {
    tab.resize(width, 760)
    buttons = tab.bounding_boxes(css(".tools button"))
    expect buttons.size == 12 and Set.of(buttons.map(box => box.y.to_fixed(0))).size == rows
    expect buttons.all(box => box.x >= 0.0 and box.x + box.width <= F64(width))
  }
}

test "on a wide touch screen, the tools take two rows, and each is big enough for a finger" {
  set_time_limit(120s)
  tab = open_screen(1280, 800)
  for width in [1088, 1180, 1280, 1400] {
    tab.resize(width, 800)
    buttons = tab.bounding_boxes(css(".tools button"))
    expect Set.of(buttons.map(box => box.y.to_fixed(0))).size == 2
    expect buttons.all(box => box.width >= 47.0 and box.height >= 44.0)
  }
}

fn covers_any(tab: BrowserTab, covering: Str, covered: Str) -> Bool {
  below = tab.bounding_boxes(css(covered))
  tab.bounding_boxes(css(covering)).any(box => below.any(other => box.overlaps(other)))
}

test "a raft's number covers no band or scar" {
  set_time_limit(120s)
  (width, height, pointer) = each((1280, 800, Pointer.mouse), (390, 844, Pointer.finger))
  tab = open_screen(width, height, pointer: pointer)
  tab.click("The Outer Wall")
  bench = tab.bounding_box(css("#bench"))
  put(tab, "Drift", 1885)
  compare_with(tab, "Sable")
  expect reading(tab) == "91 | Convincing Drift shares 12 years with Sable"
  tab.click("Join")
  wait(100ms)
  expect raft_marks(tab) == ["Raft 1, with Sable", "Raft 1, with Drift"]
  expect not covers_any(tab, ".flag", ".band, .scar")
  expect tab.bounding_box(css("#bench")).height == bench.height
}

// Each lane has a joined strip, so the chosen one's ribbon and name have a number on both sides.
test "wherever a raft lies, each strip that shows has its number, which covers nothing" {
  set_time_limit(120s)
  (width, height) = each((320, 600), (390, 844), (768, 1024), (1280, 800))
  tab = open_screen(width, height)
  open_great_raft(tab, 7)
  for key in ["down", "shift+right", "down", "f", "down", "down", "f", "down", "down"] {
    tab.press(key)
    wait(100ms)
    expect not covers_any(tab, ".flag", ".slice, .ribbon, .title, .overlap, .cue")

    bench = tab.bounding_box(css("#bench"))
    (strips, flags) =
      (tab.bounding_boxes(css(".lane:not(.dated) .strip")), tab.bounding_boxes(css(".flag")))
    expect strips.size == 7 and flags.size == 7
    for lane, strip in strips {
      shown = min(strip.x + strip.width, bench.x + bench.width) - max(strip.x, bench.x)
      if shown < 70.0 { continue }
      expect bench.x < flags[lane].x and flags[lane].x + flags[lane].width < bench.x + bench.width
    }
  }
}
