import browser
import page
import ../game
import ../gesture
import ./lane { Lane }
import ./panorama { Panorama }
import ./record_chart { RecordChart }
import ./spotlight { Spotlight }

// Everything that's drawn along the century. It scrolls sideways on a narrow screen.
pub view Bench() {
  // A strip that kept the focus would be chosen again when the player came back to the page.
  task keep_focus_on_chosen {
    run while not game.is_dragging
    restart on game.chosen_index

    await next_draw()
    if not page.exists(".lane:not(.chosen) .grip:focus") { return }
    grip = document.element(".chosen .grip")
    grip.focus(focus_visible: gesture.latest.shows_focus_ring, prevent_scroll: true)
  }

  <div id="bench" class.crowded={game.order.size > 5}>
    <div class="century">
      <Panorama/>
      <RecordChart/>
      <ul
        class="lanes"
        aria-label="Shell slices"
        style.height="calc({game.order.size} * var(--lane-height))"
        on.pointermove={game.drag_to(event)}
        on.pointerup={game.drop(event)}
        on.pointercancel={game.give_way_to_swipe()}
      >
        for row, index in game.order key index {
          <Lane index={index} row={row} strip={game.puzzle.strips[index]}/>
        }
      </ul>
      <Spotlight/>
      if (game.storm else game.suspected_year) is some(year) {
        <div class="year-mark" class.storm={game.storm is not none} style.left="{year}%"></div>
      }
    </div>
  </div>
}
