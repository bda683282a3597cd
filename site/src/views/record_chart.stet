import ../game
import ../growth { Growth }
import ../placement { century }
import ./bands { Band, Bands, year_width }

const height = 84

// The combined record, drawn as if it were the shell of one very old clam.
pub view RecordChart() {
  live known = game.record.count(year => year is not none)
  live bands = game.record.map(year => year.map(growth => Band { height: rise(growth), growth }))

  <section class="record" aria-label="The reef's record">
    <header>
      <h2>"The reef’s record"</h2>
      <p class="progress">"{@known} of {century} years"</p>
      <p class="legend">"lean year" <span></span> "good year"</p>
      <p class="scar-key">"scar"</p>
      if not game.chosen.is_dated { <p class="trace-key">"{game.chosen.shell.name}’s growth"</p> }
    </header>
    <svg
      viewBox="0 0 {century * year_width} {height}"
      preserveAspectRatio="none"
      aria-hidden="true"
    >
      <Bands bands={@bands} floor={height}/>
      if not game.chosen.is_dated {
        <path class="trace" d={line_through(game.chosen.series())}/>
      }
    </svg>
    <Axis/>
  </section>
}

fn rise(growth: Int) -> F64 { F64(growth) / 2.0 }

// The line is broken wherever the series has a gap.
fn line_through(series: [Growth?]) -> Text {
  var path = "", is_pen_down = false
  for year, found in series {
    if found is some(growth) {
      command = if is_pen_down { "L" } else { "M" }
      path.add(
        "{command}{year * year_width + year_width / 2} {(F64(height) - rise(growth)).to_fixed(1)}"
      )
    }

    is_pen_down = found is not none
  }

  path
}

// A year is a hundredth of the bench's width, so its number is also its place in percent.
view Axis() {
  <div class="axis" aria-hidden="true">
    for year in 0..century {
      calendar_year = game.site.calendar_year(year)
      if calendar_year % 10 == 0 {
        <span style.left="{year}.5%">"{calendar_year}"</span>
      }
    }
  </div>
}
