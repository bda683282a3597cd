import page
import ../drag
import ../game
import ../gesture
import ../matching { min_overlap }

// A place on the bench. One with no strip is in the panorama.
type Spot { year: Int, strip: Int? }

// A strip meets the record at its newest end, so the view centers this many years from there.
const years_from_end = 8

// How many years a phone shows on each side of the spot, given the margin in spotlight.css.
const years_in_reach = 28

// Where to look for the chosen strip. A reef opens with enough of the record to match against, even
// if that cuts off the strip's older end. After a move, the whole strip comes first.
live matching_year = {
  placement = game.chosen.placement
  shows_record = game.first_known_year + min_overlap - years_in_reach
  year = max(placement.last_year() - years_from_end, shows_record)
  if game.has_moved { min(year, placement.start + years_in_reach) } else { year }
}

// An invisible mark on whatever matters now, which a small screen scrolls to keep in view.
pub view Spotlight() {
  var window_width = Window.size().0
  var dock_height = 0.0

  live spot = if game.storm is some(year) {
    Spot { year, strip: none }
  } else if game.suspected_year is some(year) {
    Spot { year, strip: game.puzzle.strips.find_where(strip => strip.is_scarred_in(year)) }
  } else {
    Spot { year: @matching_year, strip: game.chosen_index }
  }

  // Scrolling during a drag would pull the strip out from under the pointer.
  task follow {
    run while not drag.is_active
    restart on @spot, game.chosen, @window_width

    if gesture.latest.scrolling == :not_at_all { return }
    await next_draw()
    if page.rect(".floating-panel") is some(dock) { @dock_height = dock.height }
    Window.scroll_into_view("spotlight")
  }

  // The height is left out, since a phone's changes as the player scrolls.
  task watch_width {
    loop {
      await Window.wait_for(["resize"])
      if Window.size().0 == @window_width { continue }
      @window_width = Window.size().0
      gesture.note(:resize)
    }
  }

  rows_up = game.order.size - (game.order.find(@spot.strip else 0) else 0) - 1

  <div
    id="spotlight"
    class.on-panorama={@spot.strip is none}
    class.only-if-hidden={gesture.latest.scrolling == :only_if_hidden}
    class.keeping-tools={gesture.latest.scrolling == :keeping_tools}
    style.--dock-height="{@dock_height}px"
    style.left="{@spot.year}%"
    style.bottom="calc({rows_up} * var(--lane-height))"
  ></div>
}
