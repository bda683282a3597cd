// Dates a raft, one strip at a time. This is outside puzzle.stet, so its only way into the record
// is Puzzle.date, which judges each strip by itself.
import ./puzzle { Puzzle }

// `dated` is in the order that they were accepted, and `left` in the bench's.
pub data Outcome { dated: List<Int>, left: List<Int> }

// Fails as Puzzle.date does. `order` has the strips' indexes from the top of the bench down.
pub fn date_with_raft(edit puzzle: Puzzle, index: Int, order: [Int]) -> Outcome {
  require 0 <= index < puzzle.strips.size
  require every other in order { 0 <= other < puzzle.strips.size }
  require every other in 0..puzzle.strips.size { order.has(other) }
  spec was = old puzzle
  claim succeeds == was.would_accept(index)
  claim if fails { identical(puzzle, was) }
  claim puzzle.strips.size == was.strips.size

  // Nothing moves, and nothing outside the raft is dated.
  claim every other, strip in was.strips {
    puzzle.strips[other].placement == strip.placement
      and (was.rafts.are_together(index, other) or puzzle.strips[other] == strip)
  }

  // Each strip of the raft is reported as what it is.
  claim if succeeds {
    result.dated.first() == index and every other, strip in puzzle.strips {
      result.dated.has(other) == (was.rafts.are_together(index, other) and strip.is_dated)
        and result.left.has(other) == (was.rafts.are_together(index, other) and not strip.is_dated)
    }
  }

  claim if succeeds {
    every other in result.left { not puzzle.would_accept(other) }
  }

  claim keeps_loose_rafts(was, puzzle)

  var left = order.filter(other => other != index and puzzle.rafts.are_together(index, other))
  var dated: List<Int> = [index]
  puzzle.date(index)
  while left.first_where(other => puzzle.would_accept(other)) is some(next) {
    invariant puzzle.strips.size == was.strips.size and dated.first() == index
    invariant every other, strip in puzzle.strips {
      spec is_aboard = was.rafts.are_together(index, other)
      strip.placement == was.strips[other].placement
        and (is_aboard or strip == was.strips[other])
        and dated.has(other) == (is_aboard and strip.is_dated)
        and left.has(other) == (is_aboard and not strip.is_dated)
    }

    invariant keeps_loose_rafts(was, puzzle)

    puzzle.date(next)
    dated.push(next)
    left.retain(other => other != next)
  }

  Outcome { dated, left }
}

// Strips that are still loose share a raft just if they did before.
spec fn keeps_loose_rafts(before: Puzzle, after: Puzzle) -> Bool {
  after.strips.size == before.strips.size and every a, first in after.strips {
    every b, second in after.strips {
      first.is_dated
        or second.is_dated
        or after.rafts.are_together(a, b) == before.rafts.are_together(a, b)
    }
  }
}
