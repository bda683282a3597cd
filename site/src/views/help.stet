import widgets/dialog
import widgets/shortcuts
import ../commands
import ../matching { convincing_score, min_overlap }
import ./bands { Band, Bands }

const example: List<Int?> = [140, 95, 135, 70, 110, 50, 125, 145, 80, 100, 60, 115]

pub view Help(on.close) {
  <dialog.Dialog class="help" aria-label="How to play" on.close={on.close()}>
    <h2 tabindex="-1" autofocus>"How to read a reef"</h2>
    <p>
      "A giant clam adds a band to its shell each year, and neighbors share their good and lean years. "
      "One of your clams was collected alive, so its dates are known. Work back from there."
    </p>
    <div class="lessons">
      <Lesson title="Slide" below={example[3..]}>
        "Drag a slice until its pattern meets the record’s. Size doesn’t matter, only the ups and downs."
      </Lesson>
      <Lesson title="Flip" below={example.reversed()}>
        "Some slices were mounted backward. Young clams grow fastest, so the tall end belongs on the left."
      </Lesson>
      <Lesson title="Mind the gap" below={example[..5] + [none] + example[6..]}>
        "A starving clam can skip a year. If only a part of a slice matches, add a gap and drag it there."
      </Lesson>
    </div>
    <p>
      "A match convinces with a score of {convincing_score} or more, over at least {min_overlap} years. "
      "Date every shell, and their red scars will give away the year of the storm."
    </p>
    <h3>"Rafts"</h3>
    <p>
      "A shell that the record doesn’t reach yet may still match a loose neighbor. Pick one under "
      <b>"Compare with"</b>
      ", line the two up, and "
      <b>"Join"</b>
      " them into a raft, which slides and flips as one. "
      "Add one of its slices to the record, and each of the others follows if it would be accepted too. "
      "A lucky match can join as well. "
      <b>"Take out"</b>
      " frees a slice, so that you can move it alone or change its gaps."
    </p>
    <details>
      <summary>"Keys"</summary>
      <shortcuts.Sheet commands={commands.all()}/>
    </details>
    <footer><button class="primary" on.click={on.close()}>"Back to the shells"</button></footer>
  </dialog.Dialog>
}

// Shows a slice under the record that it should match.
view Lesson(title: Str, below: [Int?], children: view()) {
  <section>
    <svg viewBox="-6 0 156 76" aria-hidden="true">
      <Bands bands={as_bands(example)} floor={36}/>
      <Bands bands={as_bands(below)} floor={70}/>
    </svg>
    <h3>{title}</h3>
    <p>children()</p>
  </section>
}

fn as_bands(series: [Int?]) -> List<Band?> {
  series.map(year => year.map(growth => Band { height: F64(growth) / 5.0, growth }))
}
