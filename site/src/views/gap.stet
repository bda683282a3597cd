import ../drag
import ../game
import ../placement { Placement }

// A skipped year, drawn over its strip.
pub view Gap(placement: Placement, gap: Int, is_movable: Bool) {
  year = placement.year_of_gap(gap)
  percent_a_year = 100.0 / F64(placement.length())

  <div
    class="gap"
    style.left="{F64(year - placement.start) * percent_a_year}%"
    style.width="{percent_a_year}%"
  >
    if is_movable {
      <div
        class="knob"
        class.current={game.chosen_gap == gap}
        role="slider"
        tabindex="0"
        aria-label="Gap {gap + 1}"
        aria-valuemin="1"
        aria-valuemax={placement.band_count - 1}
        aria-valuenow={placement.gaps[gap]}
        aria-valuetext="{game.site.calendar_year(year)}"
        on.focus={game.choose_gap(gap)}
        on.keydown.left={nudge(event, gap, -1)}
        on.keydown.right={nudge(event, gap, 1)}
        on.pointerdown={drag.grab(game.chosen_index, event, gap: gap)}
        on.pointermove={}
      ></div>
    }
  </div>
}

// While a gap has the focus, the arrow keys move it and not its strip.
fn nudge(event: KeyEvent, gap: Int, years: Int) {
  event.prevent_default()
  event.stop_propagation()
  game.choose_gap(gap)
  game.move_gap(years)
}
