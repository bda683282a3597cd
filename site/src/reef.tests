import ./matching { compare }
import ./shell { true_record }

test "a seed always gives the same reef, and another seed a different one" {
  expect generate(:pass, 7) == generate(:pass, 7)
  expect generate(:pass, 7) != generate(:pass, 8)
}

// A number that changes if anything about these shells does.
fn fingerprint(shells: [Shell]) -> Int {
  var total = 0
  for shell in shells {
    name = shell.name.bytes.map(byte => Int(byte))
    widths = shell.widths.map(width => Int(width))
    years = List.filled_by(widths.size, band => shell.truth.year_of(band))
    for number in name + widths + years + shell.scarred_bands {
      total = (total * 31 + number) % 1_000_000_007
    }
  }

  total
}

// A save holds only a seed, so a change that fails here would swap the shells in saved games.
test "a seed gives the shells that it gave in earlier versions" {
  (site, expected) =
    each((Site.lagoon, 501_899_664), (Site.pass, 386_216_615), (Site.wall, 930_673_363))
  shells = List.filled_by(20, seed => seed).flat_map(seed => generate(site, seed))
  expect fingerprint(shells) == expected
}

test "a seed that runs out of tries gets its site's spare reef" {
  site = each(Site.lagoon, Site.pass, Site.wall)
  expect search(site, 1, 3) is none
  expect generate(site, 1, tries: 3) == generate(site, 0)
}

test "a reef covers its century, and starts from a plain living shell" {
  site = each(Site.lagoon, Site.pass, Site.wall)
  shells = generate(site, each(0..12))
  expect shells.size == site.shell_count
  expect shells.sum(shell => shell.truth.gaps.size) == site.skipped_years
  expect shells.any(shell => shell.truth.is_flipped)
  expect true_record(shells).all(year => year is not none)
  expect shells[0].truth == Placement(shells[0].truth.band_count, century)
}

test "the lagoon needs a slide, then a flip, and then a gap" {
  truths = generate(:lagoon, each(0..5)).map(shell => shell.truth)
  expect truths.map(truth => truth.is_flipped) == [false, false, true, false, true]
  expect truths.map(truth => truth.gaps.size) == [0, 0, 0, 1, 0]
}

test "each shell convinces in its true place" {
  shells = generate(:wall, each(0..5))
  for i in 1..shells.size {
    overlap = compare(shells[i].series(shells[i].truth), true_record(shells[..i]))
    expect overlap.years >= 19 and overlap.verdict() == :convincing
  }
}

test "a reef's shell convinces just as well when it's shrunk or enlarged, and its widths rounded" {
  shells = generate(each(Site.lagoon, Site.pass, Site.wall), 3)
  percent = each(37, 150, 333)
  for i in 1..shells.size {
    (shell, record) = (shells[i], true_record(shells[..i]))
    resized = Shell { ..shell, widths: shell.widths.map(width => Width(width * percent / 100)) }
    overlap = compare(resized.series(shell.truth), record)
    expect overlap.verdict() == :convincing
    expect (overlap.score - shell.score(shell.truth, record)).abs() <= 1
  }
}

test "a shell from another reef makes an unfair puzzle" {
  var shells = generate(:lagoon, 1)
  shells[4] = generate(:lagoon, 2)[4]
  expect not fairness.is_fair(shells)
}

test "a shell that's tallest in old age makes an unfair puzzle" {
  var shells = generate(:lagoon, 1)
  for age, edit width in shells[0].widths { width = Width(width * (20 + age) / 20) }
  expect not fairness.is_fair(shells)
}

// The first lagoon, in which every living clam was scarred in these years, and in no others.
fn lagoon_with_storms(years: [Int]) -> List<Shell> {
  generate(:lagoon, 1).map(shell => {
    bands = List.filled_by(shell.widths.size, band => band)
    Shell { ..shell, scarred_bands: bands.filter(band => years.has(shell.truth.year_of(band))) }
  })
}

test "a reef with no storm, or with two, makes an unfair puzzle" {
  expect not fairness.is_fair(lagoon_with_storms([]))
  expect fairness.is_fair(lagoon_with_storms([50]))
  expect not fairness.is_fair(lagoon_with_storms([20, 50]))
}

test "a reef that leaves out the start of its century makes an unfair puzzle" {
  expect not fairness.is_fair(lagoon_with_storms([50])[..4])
}
