import ../game

// A place on the bench. One with no strip is in the panorama.
type Spot { year: Int, strip: Int? }

// A strip meets the record at its newest end, so the view centers this many years from there.
const years_from_end = 8

// An invisible mark on whatever matters now, which a small screen scrolls to keep in view.
pub view Spotlight() {
  live spot = if game.storm is some(year) {
    Spot { year, strip: none }
  } else if game.suspected_year is some(year) {
    Spot { year, strip: game.puzzle.strips.find_where(strip => strip.is_scarred_in(year)) }
  } else {
    Spot { year: game.chosen.placement.last_year() - years_from_end, strip: game.chosen_index }
  }

  // Scrolling during a drag would pull the strip out from under the pointer.
  task follow {
    run while not game.is_dragging
    restart on @spot

    await next_draw()
    Window.scroll_into_view("spotlight")
  }

  rows_up = game.order.size - (game.order.find(@spot.strip else 0) else 0) - 1

  <div
    id="spotlight"
    class.on-panorama={@spot.strip is none}
    style.left="{@spot.year}%"
    style.bottom="calc({rows_up} * var(--lane-height))"
  ></div>
}
