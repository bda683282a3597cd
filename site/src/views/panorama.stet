import ../game
import ../placement { century }
import ./bands { year_width }
import ./sea_life { Clam, Coral, Fish, Rubble }

const width = century * year_width
const sea_floor = 122

// Fish gather in a year whose growth is at least this.
const plenty = 124

// After the storm, the reef is rubble for a few years, and then grows back.
const rubble_years = 4
const recovery_years = 16

// The reef through the century. It comes out of the murk as far back as the record goes, and its
// corals stand as tall as their years were good.
pub view Panorama() {
  live description =
    "The reef, as it was in {game.site.span_text(game.first_known_year, century - 1)}"

  <svg
    class="panorama site-{game.site.name}"
    viewBox="0 0 {width} 132"
    role="img"
    aria-label={@description}
  >
    <Sea/>
    for year, found in game.record key year {
      growth = found else continue
      <g transform="translate({middle_of(year)} {sea_floor})">
        <Life year={year} growth={growth}/>
      </g>
    }
    <path class="sand" d="M-40 122{"q30 -5 60 0t60 0".repeat(11)}V132H-40Z"/>
    for strip in game.puzzle.dated() key strip.shell.name {
      midlife = strip.placement.start + strip.placement.length() / 2
      <g transform="translate({middle_of(midlife)} {sea_floor + 8})">
        <Clam centimeters={strip.shell.centimeters()}/>
      </g>
    }
    <Murk until={game.first_known_year}/>
    if game.storm is some(year) { <Storm year={year}/> }
  </svg>
}

fn middle_of(year: Int) -> Int { year * year_width + year_width / 2 }

view Life(year: Int, growth: Int) {
  since_storm = if game.storm is some(storm) and year >= storm { year - storm } else { century }
  recovered = F64(min(since_storm, recovery_years)) / F64(recovery_years)

  if since_storm < rubble_years {
    <Rubble/>
  } else {
    <Coral variety={year + Int(game.site)} size={recovered * F64(growth) / 100.0}/>
    if growth >= plenty { <Fish variety={year}/> }
  }
}

// The scenery runs past both ends of the century, to fill the bench's margins.
view Sea() {
  <linearGradient id="sky" x2="0" y2="1">
    <stop class="sky-top"/><stop class="horizon" offset="1"/>
  </linearGradient>
  <linearGradient id="water" x2="0" y2="1">
    <stop class="shallows"/><stop class="depths" offset="1"/>
  </linearGradient>
  <rect x="-40" width={width + 80} height="44" fill="url(#sky)"/>
  <path class="boat" d="M1146 33h38l-7 9h-25ZM1166 31V7l16 24ZM1163 31V12l-12 19Z"/>
  <path class="water" d="M-40 40{"q10 -4 20 0t20 0".repeat(32)}V133H-40Z" fill="url(#water)"/>
  for x in 40..width by 150 {
    <path class="sunbeam" d="M{x} 41h{14 + x % 23}l60 85h-70Z"/>
  }
  <path
    class="far-reef"
    d="M-40 110{"q20 -26 45 -10q25 -30 55 -2q30 -12 45 8q20 -14 40 4".repeat(7)}V132H-40Z"
  />
}

view Murk(until: Int) {
  <linearGradient id="murk">
    <stop offset="0.93" stop-color="#081c27" stop-opacity="0.9"/>
    <stop offset="1" stop-color="#081c27" stop-opacity="0"/>
  </linearGradient>
  <g class="murk" class.cleared={until == 0} style.translate="{until * year_width}px">
    <rect x={30 - width} width={width} height="133" fill="url(#murk)"/>
    if until >= 25 {
      <text x="-70" y="78">"Unknown before {game.site.calendar_year(until)}"</text>
    }
  </g>
}

view Storm(year: Int) {
  <linearGradient id="gloom">
    <stop stop-color="#120f2b" stop-opacity="0"/>
    <stop offset="0.5" stop-color="#120f2b" stop-opacity="0.8"/>
    <stop offset="1" stop-color="#120f2b" stop-opacity="0"/>
  </linearGradient>
  <g class="tempest" transform="translate({middle_of(year)} 0)">
    <rect x="-230" width="460" height="133" fill="url(#gloom)"/>
    for x in -80..100 by 9 {
      <path class="rain" d="M{x} {10 + x.floor_mod(7)}l-14 30"/>
    }
    <path class="breakers" d="M-112 43{"c12 0 12 -17 29 -14c-9 3 -7 14 3 14".repeat(7)}"/>
    <path class="lightning" d="M2 14l-13 30h9l-11 30h8l-4 30l20 -42h-9l13 -28h-9l9 -20Z"/>
    <path
      class="cloud"
      d="M-135 0q8 16 32 9q14 17 40 7q22 15 46 3q24 12 46 -1q26 10 42 -4q26 6 34 -6q22 4 30 -8Z"
    />
  </g>
}
