import ../strip { Strip }
import ./bands { Band, Bands, year_width }

const height = 44

// A band this wide, in hundredths of a millimeter, would reach the top of the picture.
const widest_band = 5200.0

// One shell's bands at their real sizes, so that a large clam stands taller than a small one.
pub view Slice(strip: Strip) {
  <div class="slice" class.flipped={strip.placement.is_flipped}>
    <svg
      viewBox="0 0 {strip.placement.length() * year_width} {height}"
      preserveAspectRatio="none"
      aria-hidden="true"
    >
      <Bands bands={bands_of(strip)} floor={height}/>
    </svg>
  </div>
}

fn bands_of(strip: Strip) -> List<Band?> {
  widths = strip.placement.lay_out(strip.shell.widths)
  series = strip.series()
  List.filled_by(strip.placement.length(), column => {
    year = strip.placement.start + column
    share = min(F64(try widths[year]) / widest_band, 1.0)
    some(Band {
      height: share * F64(height),
      growth: try series[year],
      is_scarred: strip.is_scarred_in(year),
    })
  })
}
