import ./fairness
import ./placement { Placement, century }
import ./puzzle { Puzzle, keeps_rafts_rigid }
import ./rafts { is_taken_out }
import ./shell { Shell }

// A hint does the next thing that a strip needs, and leaves the rest to the player.
pub type Hint =
  | try_another(index: Int)
  | flip(Placement)
  | slide(to: Placement, gaps_removed: Int)
  | mend_gaps(Placement)
  | ready

pub fn hint_for(puzzle: Puzzle, index: Int) -> Hint {
  spec strip = puzzle.strips[index]
  claim match result {
    :flip(after) | :slide(after, _) | :mend_gaps(after) => after.band_count
        == strip.placement.band_count
      and keeps_right_gaps(strip.placement, after, strip.shell.truth)
    :try_another(_) | :ready => true
  }

  // What the page says of a slide is true.
  claim if result is :slide(after, gaps_removed) {
    after.last_year() == strip.shell.truth.last_year()
      and gaps_removed == strip.placement.length() - after.length()
  }

  // A slide that removes no gap is one that a whole raft can make.
  claim if result is :slide(after, 0) { after == strip.placement.slid_to(after.start) }

  // "Exactly right" is said just when adding the strip to the record would succeed.
  spec would_be_accepted = strip.overlap(puzzle.record()).verdict() == :convincing
    and strip.shell.is_right(strip.placement)
  claim if not strip.is_dated { (result == :ready) == would_be_accepted }

  // The player is sent on just when this shell can't be dated yet, and to one that can.
  claim if not strip.is_dated {
    (result is :try_another(_)) == not puzzle.can_be_dated(index)
  }

  claim if result is :try_another(other) and fairness.is_fair(puzzle.shells()) {
    not puzzle.strips[other].is_dated and puzzle.can_be_dated(other)
  }

  // Any other hint mends the first thing that's wrong, and spoils nothing that comes before it.
  spec was_left = steps_left(strip.shell, strip.placement)
  claim match result {
    :flip(after) => was_left == 3 and steps_left(strip.shell, after) < 3
    :slide(after, _) => was_left == 2 and steps_left(strip.shell, after) < 2
    :mend_gaps(after) => was_left == 1 and steps_left(strip.shell, after) == 0
    :try_another(_) | :ready => true
  }

  (shell, placement) = (puzzle.strips[index].shell, puzzle.strips[index].placement)
  proof if shell.is_right(placement) { shell.right_placement_looks_true(placement) }
  if not puzzle.can_be_dated(index) and puzzle.newest_loose() is some(other) {
    proof if fairness.is_fair(puzzle.shells()) {
      fairness.a_fair_reef_has_no_dead_end(puzzle, other)
    }

    return :try_another(other)
  }

  if placement.is_flipped != shell.truth.is_flipped {
    (first, last) = puzzle.span(index)
    return :flip(placement.flipped_within(first, last))
  }

  if placement.last_year() != shell.truth.last_year() {
    kept = placement.with_only_gaps(shell.truth.gaps)
    slid = kept.slid_to(kept.start + shell.truth.last_year() - kept.last_year())
    return :slide(slid, placement.gaps.size - kept.gaps.size)
  }

  if shell.wrong_bands(placement).is_empty() { :ready } else { :mend_gaps(shell.truth) }
}

// Carries out the strip's hint, and returns it.
pub fn follow(edit puzzle: Puzzle, index: Int) -> Hint {
  require 0 <= index < puzzle.strips.size and not puzzle.strips[index].is_dated
  spec was = old puzzle
  claim result == hint_for(was, index)

  // The strip ends up just where the hint says, whether or not it was in a raft.
  claim match result {
    :flip(to) | :slide(to, _) | :mend_gaps(to) => puzzle.strips[index].placement == to
    :try_another(_) | :ready => puzzle.strips == was.strips
  }

  // Either its raft moves with it, or it leaves the others where they lie. Nothing else moves.
  claim keeps_rafts_rigid(was, puzzle)
  claim every other, strip in was.strips {
    was.rafts.are_together(index, other) or puzzle.strips[other] == strip
  }

  claim if breaks_raft(was, index, result) {
    is_taken_out(index, was.rafts, puzzle.rafts)
      and every other, strip in was.strips { other == index or puzzle.strips[other] == strip }
  } else {
    puzzle.rafts == was.rafts
  }

  hint = hint_for(puzzle, index)
  match hint {
    :flip(_) => puzzle.flip(index)
    :slide(to, 0) if has_room(puzzle, index, to) =>
      puzzle.slide(index, to.start - puzzle.strips[index].placement.start)
    :slide(to, _) | :mend_gaps(to) => {
      puzzle.take_out(index)
      puzzle.place(index, to)
    }
    :try_another(_) | :ready => {}
  }

  hint
}

fn has_room(puzzle: Puzzle, index: Int, to: Placement) -> Bool {
  require 0 <= index < puzzle.strips.size

  (first, last) = puzzle.span(index)
  -first <= to.start - puzzle.strips[index].placement.start < century - last
}

// Whether the hint changes a gap, or would push a strip of the raft out of the century.
spec fn breaks_raft(puzzle: Puzzle, index: Int, hint: Hint) -> Bool {
  require 0 <= index < puzzle.strips.size

  match hint {
    :slide(to, gaps_removed) => gaps_removed != 0 or any other, strip in puzzle.strips {
      spec start = strip.placement.start + to.start - puzzle.strips[index].placement.start
      puzzle.rafts.are_together(index, other)
        and (start < 0 or start + strip.placement.length() > century)
    }
    :mend_gaps(_) => true
    :flip(_) | :try_another(_) | :ready => false
  }
}

// The most hints that it can take to put a slice in its true place.
spec fn steps_left(shell: Shell, placement: Placement) -> Int {
  if shell.is_right(placement) { return 0 }
  if placement.is_flipped != shell.truth.is_flipped { return 3 }
  if placement.last_year() != shell.truth.last_year() { 2 } else { 1 }
}

// A gap is right if the clam did skip a year between the same two bands, wherever the slice lies.
spec fn keeps_right_gaps(before: Placement, after: Placement, truth: Placement) -> Bool {
  every band in 1..truth.band_count {
    after.gaps_before(band) >= min(before.gaps_before(band), truth.gaps_before(band))
  }
}
