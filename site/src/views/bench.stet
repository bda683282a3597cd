import ../drag
import ../focus { FocusKeeper }
import ../game
import ./lane { Lane }
import ./panorama { Panorama }
import ./record_chart { RecordChart }
import ./spotlight { Spotlight }

// Everything that's drawn along the century. It scrolls sideways on a narrow screen.
pub view Bench() {
  <div id="bench" class.crowded={game.order.size > 5}>
    <div class="century">
      <Panorama/>
      <RecordChart/>
      <ul
        class="lanes"
        aria-label="Shell slices"
        style.height="calc({game.order.size} * var(--lane-height))"
        on.pointermove={drag.follow(event)}
        on.pointerup={drag.drop(event)}
        on.pointercancel={drag.give_way_to_swipe()}
      >
        for row, index in game.order key index {
          <Lane index={index} row={row} strip={game.puzzle.strips[index]}/>
        }
      </ul>
      <FocusKeeper/>
      <Spotlight/>
      if (game.storm else game.suspected_year) is some(year) {
        <div class="year-mark" class.storm={game.storm is not none} style.left="{year}%"></div>
      }
    </div>
  </div>
}
