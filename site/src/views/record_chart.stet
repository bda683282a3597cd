import ../game
import ../placement { century }
import ./bands { Band, Bands, year_width }

const height = 100

// The combined record, drawn as if it were the shell of one very old clam.
pub view RecordChart() {
  live known = game.record.count(year => year is not none)
  live bands = game.record.map(year => year.map(growth => Band { height: rise(growth), growth }))

  <section class="record" aria-label="The reef's record">
    <header>
      <h2>"The reef’s record"</h2>
      <p class="progress">"{@known} of {century} years"</p>
      <p class="legend">"lean year" <span></span> "good year"</p>
    </header>
    <svg
      viewBox="0 0 {century * year_width} {height}"
      preserveAspectRatio="none"
      aria-hidden="true"
    >
      <Bands bands={@bands} floor={height}/>
    </svg>
    <Axis/>
  </section>
}

fn rise(growth: Int) -> F64 { F64(growth) / 2.0 }

// A year is a hundredth of the bench's width, so its number is also its place in percent.
view Axis() {
  <div class="axis" aria-hidden="true">
    for year in 0..century {
      calendar_year = game.site.calendar_year(year)
      if calendar_year % 10 == 0 {
        <span style.left="{year}.5%">"{calendar_year}"</span>
      }
    }
  </div>
}
