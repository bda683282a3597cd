import ./reef
import ./samples { sample }
import ./sites { Site }

expect best_year([none, 90, 130, 60, 130]) == 2
expect leanest_year([none, 90, 130, 60, 130]) == 3
expect best_year([none]) is none

test "a lone witness, or two scars out of three, isn't a storm" {
  strips = [
    Strip.dated(sample(70, 90, scars: [72, 85, 88])),
    Strip.dated(sample(75, 95, scars: [85, 88])),
    Strip.dated(sample(80, 99, scars: [88])),
  ]

  expect scarred_years(strips) == [72, 85, 88]
  expect storm_year(strips) == 88
  expect storm_year(strips[..1]) is none
}

test "every reef has just one storm, from before its living clam was born" {
  shells = reef.generate(each(Site.lagoon, Site.pass, Site.wall), each(0..20))
  strips = shells.map(shell => Strip.dated(shell))
  storms = scarred_years(strips).filter(year => is_storm(year, strips))
  expect storms.size == 1 and storms[0] < shells[0].truth.start
}

// The answer to a wrong guess says so, and a lone clam's scar couldn't be told from a storm's.
test "in each other year that can be picked, one clam was scarred and a neighbor wasn't" {
  shells = reef.generate(each(Site.lagoon, Site.pass, Site.wall), each(0..20))
  strips = shells.map(shell => Strip.dated(shell))
  for year in scarred_years(strips).filter(year => year != storm_year(strips)) {
    expect strips.count(strip => strip.is_scarred_in(year)) == 1 and alive_in(year, strips) >= 2
  }
}
