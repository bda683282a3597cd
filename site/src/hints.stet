import ./placement { Placement }
import ./puzzle { Puzzle }
import ./matching

// A hint does the next thing that a strip needs, and leaves the rest to the player.
pub type Hint =
  | try_another(index: Int)
  | flip(Placement)
  | slide(to: Placement, gaps_removed: Int)
  | mend_gaps(Placement)
  | ready

pub fn hint_for(puzzle: Puzzle, index: Int) -> Hint {
  spec strip = puzzle.strips[index]
  claim match result {
    :flip(after) | :slide(after, _) | :mend_gaps(after) =>
      keeps_right_gaps(strip.placement, after, strip.shell.truth)
    :try_another(_) | :ready => true
  }

  // What the page says of a slide is true.
  claim if result is :slide(after, gaps_removed) {
    after.last_year() == strip.shell.truth.last_year()
      and gaps_removed == strip.placement.length() - after.length()
  }

  (shell, placement) = (puzzle.strips[index].shell, puzzle.strips[index].placement)
  can_convince =
    matching.compare(shell.series(shell.truth), puzzle.record()).verdict() == :convincing
  if not can_convince and puzzle.newest_loose() is some(other) { return :try_another(other) }
  if placement.is_flipped != shell.truth.is_flipped { return :flip(placement.flipped()) }
  if placement.last_year() != shell.truth.last_year() {
    kept = placement.with_only_gaps(shell.truth.gaps)
    slid = kept.slid_to(kept.start + shell.truth.last_year() - kept.last_year())
    return :slide(slid, placement.gaps.size - kept.gaps.size)
  }

  if shell.wrong_years(placement).is_empty() { :ready } else { :mend_gaps(shell.truth) }
}

// A gap is right if the clam did skip a year between the same two bands, wherever the slice lies.
spec fn keeps_right_gaps(before: Placement, after: Placement, truth: Placement) -> Bool {
  every band in 1..truth.band_count {
    after.gaps_before(band) >= min(before.gaps_before(band), truth.gaps_before(band))
  }
}
