// Turns a pointer's presses and moves into a choice of strip, and a slide of it or of one of its
// gaps.
import ./game { Standing }
import ./gesture
import ./placement { Placement, century }
import ./puzzle { Puzzle }

// How many pixels a pointer can stray and still be a tap. It's less than a year on the narrowest
// bench, except for a finger that's choosing a strip.
const slack = 5.0
const choosing_slack = 10.0

// A pointer that's down on a strip, or on one of its gaps. Each step is worked out afresh from
// where the drag began.
type Drag {
  pointer: Int,
  from_x: F64,
  from_y: F64,
  // Until the pointer has gone too far for a tap, nothing moves.
  has_begun: Bool = false,
  index: Int,
  gap: Int?,
  // These two are put back if the drag turns out to be a swipe.
  before: Placement,
  standing: Standing,
} where if gap is some(held) { 0 <= held < before.gaps.size }

fn Drag.moved_by(self, years: Int) -> Placement {
  require -century <= years <= century

  // The year that a gap is dragged to has a gap, if it's inside the strip.
  claim if @gap is some(held) {
    spec year = @before.year_of_gap(held) + years
    if @before.start < year < @before.last_year() {
      any gap in 0..result.gaps.size { result.year_of_gap(gap) == year }
    }
  }

  match @gap {
    some(gap) => @before.with_gap_in_year(gap, @before.year_of_gap(gap) + years)
    none => @before.slid_to(@before.start + years)
  }
}

// Whether a pointer that has got this far is sliding, and is neither tapping nor scrolling.
fn Drag.is_begun_by(self, event: PointerEvent) -> Bool {
  (across, down) = ((event.client_x - @from_x).abs(), (event.client_y - @from_y).abs())
  if not can_swipe(event) { return across > slack }

  is_choosing = @index != @standing.chosen_index
  across >= down and across > if is_choosing { choosing_slack } else { slack }
}

fn can_swipe(event: PointerEvent) -> Bool { event.touch or event.pen }

var current: Drag? = none

// This is true from the moment that the pointer comes down.
pub live is_active = @current is not none

// Leaves everything where it is, and ignores the pointer from now on.
pub fn forget() { @current = none }

pub fn grab(index: Int, event: PointerEvent, gap: Int? = none) {
  claim never uses Puzzle.date

  if @is_active or event.button != 0 { return }
  @current = Drag {
    pointer: event.id,
    from_x: event.client_x,
    from_y: event.client_y,
    index,
    gap,
    before: game.puzzle.strips[index].placement,
    standing: game.standing,
  }

  gesture.note(:on_strip)

  // A finger may only be about to scroll, so it chooses nothing until it lifts or goes sideways.
  if not can_swipe(event) { game.take_hold(index, gap) }
}

// The event has to come from an element that's as wide as the century.
pub fn follow(event: PointerEvent) {
  claim never uses Puzzle.date

  held = drag_of(event) else return
  if not held.has_begun {
    if not held.is_begun_by(event) { return }
    @current = Drag { ..held, has_begun: true }
    game.take_hold(held.index, held.gap)
  }

  pixels = event.client_x - held.from_x
  years = (pixels / event.width * F64(century)).round().to_int_clamped(-century, century)
  game.carry(held.index, held.gap, held.moved_by(years))
}

pub fn drop(event: PointerEvent) {
  claim never uses Puzzle.date

  held = drag_of(event) else return
  game.end_move()
  game.take_hold(held.index, held.gap)
}

pub fn cancel() {
  claim never uses Puzzle.date

  held = @current else return
  game.carry(held.index, held.gap, held.before)
  game.end_move()
}

// The browser has taken the pointer to scroll with, which it can do even after a drag has begun.
pub fn give_way_to_swipe() {
  claim never uses Puzzle.date

  was = @current?.standing else return
  cancel()
  game.go_back_to(was)
  gesture.note(:swipe)
}

fn drag_of(event: PointerEvent) -> Drag? {
  if @current is some(held) and held.pointer == event.id { held } else { none }
}
