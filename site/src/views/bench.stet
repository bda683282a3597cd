import ../game
import ./lane { Lane }
import ./record_chart { RecordChart }

// Everything that's drawn along the century. It scrolls sideways on a narrow screen.
pub view Bench() {
  <div id="bench">
    <div class="century">
      <RecordChart/>
      <ul aria-label="Shell slices">
        for index, strip in game.puzzle.strips key index {
          <Lane strip={strip}/>
        }
      </ul>
    </div>
  </div>
}
