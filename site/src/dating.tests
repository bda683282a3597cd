import test_tabs { open_tab }
import ./player { grip, put_at, reading, slide_to, text }
import ./reef

test "of two strips that would both be accepted, the topmost goes first" {
  var puzzle = Puzzle(reef.generate(:wall, 1), is_shuffled: true)
  for index in 1..8 { puzzle.place(index, puzzle.strips[index].shell.truth) }
  for index in 2..8 { expect puzzle.join(index, 1) }

  // This dates them one by one, and looks down the whole bench again after each.
  var by_hand = copy puzzle, expected: List<Int> = [1]
  by_hand.date(1)
  for _ in 2..8 {
    for index in by_hand.bench_order() {
      if by_hand.strips[index].is_dated { continue }
      by_hand.date(index) catch _ { continue }
      expected.push(index)
      break
    }
  }

  order = puzzle.bench_order()
  outcome = date_with_raft(edit puzzle, 1, order)
  expect outcome.dated == expected and puzzle == by_hand and puzzle.is_complete()
  expect expected != expected.sorted()
}

test "a convincing strip joins the record once, and can't be moved again" with test_tabs {
  tab = open_tab("/")
  slide_to(tab, 1971)
  expect tab.count(grip("Nacre")) == 1
  tab.double_click("Add to record")
  expect text(tab, ".progress") == "56 of 100 years" and tab.count(grip("Nacre")) == 0
  expect text(tab, ".advice") == "Nacre lived 1971–2008, and is now in the record. Try Ripple next."
}

test "a shell can be dated before its turn" with test_tabs {
  tab = open_tab("/")
  tab.click("The Outer Wall")
  tab.press_in(grip("Sable"), "f")
  put_at(tab, 1908, gaps: [1923])
  expect reading(tab) == "87 | Convincing Sable shares 12 years with the record"
  tab.click("Add to record")
  expect text(tab, ".advice").starts_with("Sable lived 1908–1936, and is now in the record.")
  expect text(tab, ".dated b") == "Indigo | Sable" and tab.count(grip("Bosun")) == 1
}
