// Draws a row of growth bands. Every year is equally wide, so that rows line up. A band's height
// shows how much grew, and its color shows how good the year was.
import ../growth { Growth }

pub const year_width = 12

pub data Band { height: F64, growth: Int, is_scarred: Bool = false }

// The bands stand on `floor`, and a year that has none is left empty.
pub view Bands(bands: [Band?], floor: Int) {
  for column, found in bands key column {
    band = found else continue
    <g transform="translate({column * year_width} {floor}) scale(1 -1)">
      <Tinted outline={outline(band, bands, column)} growth={band.growth}/>
      if band.is_scarred {
        <path class="scar" d={crack(band.height)}/>
      }
    </g>
  }
}

// Just the colors of a series, in a thin line.
pub view Ribbon(series: [Growth?]) {
  <svg viewBox="0 0 {series.size * year_width} 8" preserveAspectRatio="none" aria-hidden="true">
    for year, found in series key year {
      growth = found else continue
      <Tinted outline="M{year * year_width} 0h{year_width}v8h-{year_width}Z" growth={growth}/>
    }
  </svg>
}

// Runs from violet for a lean year, through teal, to cream for a good one. It gets lighter all the
// way, so it can be read without telling hues apart.
view Tinted(outline: Str, growth: Int) {
  goodness = (growth - 50).clamp(0, 100)

  <path
    class="band"
    d={outline}
    fill="oklch({38 + goodness * 60 / 100}% {30 - goodness / 5}% {300 - goodness * 2})"
  />
}

// The top of each band curves to meet its neighbors, which gives the wavy lip of a clam.
fn outline(band: Band, bands: [Band?], column: Int) -> Text {
  left = edge_height(band, bands, column - 1).to_fixed(1)
  right = edge_height(band, bands, column + 1).to_fixed(1)
  peak = band.height.to_fixed(1)
  "M0 0V{left}Q2 {peak} 6 {peak}Q10 {peak} 12 {right}V0Z"
}

fn edge_height(band: Band, bands: [Band?], beside: Int) -> F64 {
  if bands.get(beside) is some(some(neighbor)) {
    (band.height + neighbor.height) / 2.0
  } else {
    band.height * 0.7
  }
}

// A scar sticks out of a low band, where it would otherwise be too small to see.
fn crack(height: F64) -> Text {
  step = (max(height, 26.0) / 5.0).to_fixed(1)
  "M6 0l-2.5 {step}l5 {step}l-5 {step}l5 {step}l-2.5 {step}"
}
