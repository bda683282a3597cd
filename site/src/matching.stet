// Scores the overlap between two series of relative growth.
import ./correlation { Pair }
import ./growth { Growth }
import ./placement { century }

// An overlap with fewer years than this is never convincing, since luck alone could explain it.
pub const min_overlap = 12

pub const convincing_score = 75
const promising_score = 55

// Two years are in step if their relative growth is this close, and so many in a row are a clue.
const step_tolerance = 16
pub const telling_run = 7

// Relative growth for each year, or none where nothing is known.
pub type Series = List<Growth?>

pub table Verdict | label: Str {
  apart           | "No overlap"
  too_short       | "Too short to tell"
  poor            | "No match"
  promising       | "Promising"
  convincing      | "Convincing"
}

pub data Run { start: Int = 0, length: Int = 0 }

pub data Overlap {
  // How many years both series have. A gap isn't one of them.
  years: Int,
  // Their correlation over those years, from -100 to 100.
  score: Int,
  longest_run: Run,
}

pub fn Overlap.verdict(self) -> Verdict {
  claim (result == :convincing) == (@years >= min_overlap and @score >= convincing_score)

  if @years == 0 { return :apart }
  if @years < min_overlap { return :too_short }
  if @score >= convincing_score { return :convincing }
  if @score >= promising_score or @longest_run.length >= telling_run { :promising } else { :poor }
}

pub fn compare(a: [Growth?], b: [Growth?]) -> Overlap {
  require a.size == b.size <= century
  claim never panics
  spec shared = range_list(0, a.size).count(year => a[year] is not none and b[year] is not none)
  claim result.years == shared
  claim if shared < 12 { result.verdict() != :convincing }
  claim result.score == correlation.score(shared_pairs(a, b))
  claim is_in_step(result.longest_run, a, b)

  pairs = shared_pairs(a, b)
  Overlap { years: pairs.size, score: correlation.score(pairs), longest_run: longest_run(a, b) }
}

// The growth on both sides, for each year that both have.
pub fn shared_pairs(a: [Growth?], b: [Growth?]) -> List<Pair> {
  require a.size == b.size <= century
  claim never panics
  claim result
    == range_list(0, a.size)
      .filter(year => a[year] is not none and b[year] is not none)
      .map(year => Pair { x: a[year] else 0, y: b[year] else 0 })

  var pairs = List<Pair>()
  for year in 0..a.size {
    if a[year] is some(x) and b[year] is some(y) { pairs.push(Pair { x, y }) }
  }

  pairs
}

// A shell that skipped a year scores badly until it has its gap, but a part of it is still in step.
fn longest_run(a: [Growth?], b: [Growth?]) -> Run {
  require a.size == b.size
  claim is_in_step(result, a, b)

  var longest = Run {}, length = 0
  for year in 0..a.size {
    invariant is_in_step(Run { start: year - length, length }, a, b)

    length = if are_in_step(a[year], b[year]) { length + 1 } else { 0 }
    if length > longest.length { longest = Run { start: year + 1 - length, length } }
  }

  longest
}

spec fn is_in_step(run: Run, a: [Growth?], b: [Growth?]) -> Bool {
  0 <= run.start
    and run.start + run.length <= min(a.size, b.size)
    and every year in run.start..run.start + run.length {
      a[year] is some(x) and b[year] is some(y) and -16 <= x - y <= 16
    }
}

fn are_in_step(a: Growth?, b: Growth?) -> Bool {
  a is some(x) and b is some(y) and (x - y).abs() <= step_tolerance
}

// The combined record, in which each year is the average of the series that have it.
pub fn combine(all: [Series], years: Size) -> Series {
  require years <= century and every series in all { series.size == years }
  claim never panics
  claim result.size == years
  claim every year, value in result {
    (value is none) == every series in all { series[year] is none }
  }

  claim every year, value in result { value == average_in(year, all) }

  List.filled_by(years, year => average(year, all))
}

// Any fraction is dropped.
pub spec fn average_in(year: Int, all: [Series]) -> Int? {
  require every series in all { 0 <= year < series.size }

  witnesses = all.count(series => series[year] is not none)
  if witnesses == 0 { none } else { all.sum(series => series[year] else 0) / witnesses }
}

fn average(year: Int, all: [Series]) -> Growth? {
  require every series in all { 0 <= year < series.size }
  claim never panics
  claim result == average_in(year, all)

  values = all.filter_map(series => series[year])
  if values.is_empty() { none } else { Growth(values.sum() / values.size) }
}
