import ./placement { Placement }
import ./puzzle { Puzzle }
import ./matching

// A hint does the next thing that a strip needs, and leaves the rest to the player.
pub type Hint =
  | try_another(index: Int)
  | flip(Placement)
  | slide(Placement)
  | mend_gaps(Placement)
  | ready

pub fn hint_for(puzzle: Puzzle, index: Int) -> Hint {
  (shell, placement) = (puzzle.strips[index].shell, puzzle.strips[index].placement)
  can_convince =
    matching.compare(shell.series(shell.truth), puzzle.record()).verdict() == :convincing
  if not can_convince and puzzle.newest_loose() is some(other) { return :try_another(other) }
  if placement.is_flipped != shell.truth.is_flipped { return :flip(placement.flipped()) }
  if placement.last_year() != shell.truth.last_year() { return :slide(shell.truth.without_gaps()) }
  if shell.wrong_years(placement).is_empty() { :ready } else { :mend_gaps(shell.truth) }
}
