// Invents a reef: its weather, its storm, and the clams that lived through them.
import random { Rng }
import ./fairness
import ./growth { Width }
import ./placement { BandCount, Placement, century }
import ./shell { Shell }
import ./sites { Site }

const names: List<Text> = [
  "Pearl", "Ripple", "Duchess", "Barnaby", "Opal", "Moss", "Juno", "Fathom",
  "Marlo", "Indigo", "Bosun", "Sable", "Luna", "Drift", "Nacre", "Wobble",
]

// Each shell shares at least this many years with the next newer one.
const least_shared = 21

// A skipped year leaves at least this many shared years on each side, so that it can be found.
const gap_margin = 6

// The most that a clam's own luck changes a year's growth, as a fraction of that growth.
const luck = 0.16

// What happened to one clam. It was alive from its first year to its last, including both.
data Life { first: Int, last: Int, skipped: List<Int> = [], scars: List<Int> = [] }

// About one proposal in 70 is fair on the hardest site, so a seed has less than one chance in a
// trillion of needing more tries than this.
const max_tries = 2000

// Stands in for a seed that runs out of tries. A test shows that it works at every site.
const spare_seed = 0

// The shells are in order from the newest, which was collected alive, to the oldest.
pub fn generate(site: Site, seed: Int, tries: Size = max_tries) -> List<Shell> {
  claim fairness.is_fair(result)
  claim terminates

  if search(site, seed, tries) is some(shells) { return shells }
  search(site, spare_seed, max_tries) else panic("the spare seed gives a fair reef")
}

fn search(site: Site, seed: Int, tries: Size) -> List<Shell>? {
  claim if result is some(shells) { fairness.is_fair(shells) }
  claim propose.calls.size <= tries

  var rng = random.stream(seed, Int(site))
  for _ in 0..tries {
    shells = propose(site, edit rng)
    if fairness.is_fair(shells) { return shells }
  }

  none
}

fn propose(site: Site, edit rng: Rng) -> List<Shell> {
  var lives = lifetimes(site.shell_count, edit rng)
  var weather = List.filled_by(century, _ => 0.6 + 0.85 * rng.float())
  add_famines(site.skipped_years, edit lives, edit weather, edit rng)
  add_storm(edit lives, edit weather, edit rng)
  add_bites(edit lives, edit rng)

  var shells = List<Shell>()
  for i, name in rng.sample(names, lives.size) {
    // The lagoon teaches one thing at a time: a slide, then a flip, and then a gap.
    is_backward = i == 2 or (i > 0 and if site == :lagoon { i == 4 } else { rng.chance(0.5) })
    shells.push(grow(name, lives[i], weather, is_backward, edit rng))
  }

  shells
}

// A chain of overlapping lives that reaches across the whole century.
fn lifetimes(count: Size, edit rng: Rng) -> List<Life> {
  var lives = List<Life>(), last = century - 1
  for older in reverse 0..count {
    first = if older == 0 { 0 } else { older * (century - 25) / count + rng.between(-2, 2) }
    lives.push(Life { first, last })
    last = first + least_shared + rng.below(4) - 1
  }

  lives
}

// A clam skips a year when there's so little food that its neighbors barely grow.
fn add_famines(count: Size, edit lives: List<Life>, edit weather: List<F64>, edit rng: Rng) {
  for turn in 0..count {
    // The two newest shells are spared, so that every reef has an easy start.
    i = 2 + (turn + 1) % (lives.size - 2)
    shared = years_between(lives[i - 1].first + gap_margin, lives[i].last - gap_margin)
    clear = shared.filter(year => lives[i].skipped.all(other => (year - other).abs() > 3))
    famine = rng.choice(clear) else panic("an overlap has room for two gaps")
    lives[i].skipped.push(famine)
    weather[famine] = 0.48
  }
}

// The storm scars every clam that's alive. It comes before the living clam was born, so that it
// can't be dated from that one alone.
fn add_storm(edit lives: List<Life>, edit weather: List<F64>, edit rng: Rng) {
  years = years_between(0, lives[0].first).filter(year => is_well_witnessed(year, lives))
  storm = rng.choice(years) else panic("the older shells share many years")
  weather[storm] = 0.55
  for edit life in lives {
    if life.includes(storm) { life.scars.push(storm) }
  }
}

// Each clam also has one scar of its own, which its neighbors don't share.
fn add_bites(edit lives: List<Life>, edit rng: Rng) {
  for i in 0..lives.size {
    taken = lives.flat_map(life => life.scars)
    years = years_between(lives[i].first, lives[i].last).filter(year => {
      is_well_witnessed(year, lives) and taken.all(scar => (year - scar).abs() > 2)
    })

    if rng.choice(years) is some(bite) { lives[i].scars.push(bite) }
  }
}

fn is_well_witnessed(year: Int, lives: [Life]) -> Bool {
  lives.count(life => life.includes(year)) >= 2 and lives.all(life => not life.skipped.has(year))
}

fn years_between(start: Int, end: Int) -> List<Int> { List.filled_by(end - start, i => start + i) }

fn Life.includes(self, year: Int) -> Bool { @first <= year <= @last }

fn grow(name: Str, life: Life, weather: [F64], is_backward: Bool, edit rng: Rng) -> Shell {
  var years = years_between(life.first, life.last + 1).filter(year => not life.skipped.has(year))
  if is_backward { years.reverse() }

  vigor = 1300.0 + 1700.0 * rng.float()
  widths = years.map(year => {
    youth = 0.75 + 0.85 / (1.0 + F64(year - life.first) / 9.0)
    own_luck = 1.0 + luck * (rng.float() + rng.float() - 1.0)
    Width((vigor * youth * weather[year] * own_luck).to_int_clamped(1, 10_000))
  })

  scarred_bands = life.scars.filter_map(year => years.find(year))
  Shell { name, widths, scarred_bands, truth: true_placement(life, years, is_backward) }
}

fn true_placement(life: Life, band_years: [Int], is_backward: Bool) -> Placement {
  var truth = Placement(BandCount(band_years.size), life.first)
  if is_backward { truth = truth.flipped() }
  for skipped in life.skipped {
    truth = truth.with_gap(band_years.count(year => year < skipped))
  }

  truth.slid_to(life.first)
}
