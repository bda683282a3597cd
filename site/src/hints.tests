import random
import test_tabs { css, open_tab }
import ./player { grip, hints_counted, match_fathom, put_at, reading, slide_to, text, years }
import ./reef
import ./samples { sample }
import ./sites { Site }

test "hints finish any reef, in any order, however its strips were left or joined" {
  seed = each(0..8)
  var rng = random.new(seed)
  var puzzle = Puzzle(reef.generate(each(Site.lagoon, Site.pass, Site.wall), seed))
  for index in 0..puzzle.strips.size {
    puzzle.place(
      index,
      puzzle.strips[index].placement.slid_to(rng.below(100)).with_gap(rng.below(30)),
    )
    if rng.chance(0.5) {
      puzzle.place(index, puzzle.strips[index].placement.flipped())
    }
  }

  if each(false, true) {
    raft_numbers = puzzle.strips.map(_ => some(rng.below(3)))
    puzzle = Puzzle.resumed(puzzle.strips, raft_numbers, puzzle.is_shuffled, 0, false)
  }

  var order = List.filled_by(puzzle.strips.size, index => index)
  for _ in 1..puzzle.strips.size {
    rng.shuffle(edit order)
    first = order.first_where(index => not puzzle.strips[index].is_dated) else panic("one is loose")
    index = follow_four_hints(edit puzzle, first)
    expect hint_for(puzzle, index) == :ready
    puzzle.date(index)
  }

  expect puzzle.is_complete()
}

fn follow_four_hints(edit puzzle: Puzzle, first: Int) -> Int {
  var index = first
  for _ in 0..4 {
    if follow(edit puzzle, index) is :try_another(other) { index = other }
  }

  index
}

test "a slide keeps just the one gap that's right, whatever the other is" {
  shell = sample(72, 97, skipped: 89)
  var puzzle = Puzzle([sample(74, 99), shell])
  (first, second) = each((17, 5), (5, 17), (17, 20), (17, 17))
  gapped = puzzle.strips[1].placement.with_gap(first).with_gap(second)
  puzzle.place(1, gapped.slid_to(each(0, 99)))
  :slide(to, gaps_removed) = hint_for(puzzle, 1) else panic("it lies in the wrong years")
  expect to.start == 72 and to.gaps == [17] and gaps_removed == 1
}

test "hints pick a shell that can be dated, and then mend one thing at a time" with test_tabs {
  tab = open_tab("/")
  tab.focus(grip("Sable"))
  tab.click("Hint")
  expect text(tab, ".chosen b") == "Nacre" and years(tab, "Nacre") == "1938–1975"
  tab.click("Hint")
  expect years(tab, "Nacre") == "1971–2008"
  tab.click("Add to record")
  tab.click("Hint")
  expect text(tab, ".advice") == "Ripple was lying backward, and is now the right way round."
  expect years(tab, "Ripple") == "1933–1972"
}

test "a hint that slides a strip keeps a gap that's right" with test_tabs {
  tab = open_tab("/")
  match_fathom(tab)
  slide_to(tab, 1943)
  tab.click("Hint")
  expect years(tab, "Fathom") == "1942–1977" and tab.attribute("Gap 1", "aria-valuetext") == "1963"
  expect text(tab, ".gauge, .advice") == "95 | Fathom’s newest band is now in the right year."
  tab.click("Add to record")
  expect text(tab, ".progress") == "85 of 100 years"
}

test "a hint that slides a strip says when it takes away wrong gaps" with test_tabs {
  tab = open_tab("/")
  for key in ["g", "g", "h"] { tab.press(key) }
  expect years(tab, "Nacre") == "1971–2008"
  expect text(tab, ".advice")
    == "Nacre’s newest band is now in the right year. This hint also removed 2 wrong gaps."

  match_fathom(tab)
  for key in ["g", "shift+right", "h"] { tab.press(key) }
  expect years(tab, "Fathom") == "1942–1977" and tab.attribute("Gap 1", "aria-valuetext") == "1963"
  expect text(tab, ".advice")
    == "Fathom’s newest band is now in the right year. This hint also removed 1 wrong gap."
}

test "a hint takes a gap from a clam that never skipped a year" with test_tabs {
  tab = open_tab("/")
  put_at(tab, 1970, gaps: [1990])
  expect years(tab, "Nacre") == "1970–2008"
  expect reading(tab) == "76 | Convincing Nacre shares 23 years with the record"
  expect text(tab, ".advice")
    == "Move the gap to where the score peaks, and then add Nacre to the record."

  tab.press("h")
  expect years(tab, "Nacre") == "1971–2008" and tab.count(css(".gap")) == 0
  expect text(tab, ".gauge, .advice") == "88 | Nacre never skipped a year, so it needs no gap."
  expect hints_counted(tab, :lagoon) == 1
}
