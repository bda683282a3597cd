// What the page says to the player.
import ./hints { Hint }
import ./history
import ./matching { Overlap, convincing_score, min_overlap, telling_run }
import ./sites { Site }
import ./strip { Refusal, Strip }

pub const on_scars =
  "Look at the red scars. A fish’s bite marks one clam, but a storm marks every clam alive."

// This isn't given the shell's true years, so it can't give away which shell is next. The target
// is none for the record.
pub fn on_overlap(
  name: Str,
  target: Text?,
  overlap: Overlap,
  has_gap: Bool,
  is_joined: Bool,
  is_plainly_next: Bool,
) -> Text {
  run = overlap.longest_run.length
  can_move_gap = has_gap and not is_joined
  match overlap.verdict() {
    :apart if target is some(other) =>
      "Drag {name} along {other}, and compare it with another slice if it fits nowhere."
    :apart if not is_plainly_next => "The record may not reach {name} yet. Drag it to the right, and try another shell if it fits nowhere."
    :apart => "Drag {name} to the right, until its pale and dark bands line up with the record’s."
    :too_short => "A few years can agree by luck. It takes at least {min_overlap} to convince."
    :poor => "Keep sliding, or try another shell. Clams grow fastest when young, so flip a slice whose tall end is on the right."
    :promising if is_joined and (has_gap or run >= telling_run) =>
      "Only a part of {name} matches. To change its gaps, take it out of its raft first."
    :promising if has_gap =>
      "Drag the gap along the slice, and watch the score. Clams only skip the very leanest years."
    :promising if run >= telling_run => "{run} years in a row are in step, and then the match is lost. If {name} skipped a year, a gap will mend that."
    :promising =>
      "There’s a likeness, but it may be luck. It takes a score of {convincing_score} to convince."
    :convincing if can_move_gap and target is some(other) =>
      "Move the gap to where the score peaks, and then join {name} to {other}."
    :convincing if target is some(other) =>
      "The good and lean years line up. Join {name} to {other}."
    :convincing if can_move_gap =>
      "Move the gap to where the score peaks, and then add {name} to the record."
    :convincing => "The good and lean years line up. Add {name} to the record."
  }
}

pub fn name_of_target(name: Str, is_joined: Bool) -> Text {
  if is_joined { "{name}’s raft" } else { name }
}

pub fn on_join(name: Str, mates: [Text]) -> Text {
  "{name} is now in a raft with {listed(mates)}, and they move as one."
}

pub fn on_refused_join(name: Str) -> Text {
  "{name} needs a convincing match before it can be joined."
}

pub fn on_take_out(name: Str) -> Text { "{name} is out of its raft, and moves by itself again." }

pub fn on_put_back(name: Str, was_taken_out: Bool) -> Text {
  after_taking_out(name, was_taken_out, "{name} is back as it started.")
}

fn after_taking_out(name: Str, was_taken_out: Bool, message: Str) -> Text {
  if was_taken_out { "{name} was taken out of its raft. {message}" } else { message }
}

pub fn on_fixed_gaps(name: Str) -> Text {
  "Take {name} out of its raft first. A joined slice’s gaps can’t be changed."
}

// `followers` and `left` are the others in its raft, if it was in one.
pub fn on_dating(name: Str, lived: Str, followers: [Text], left: [Text]) -> Text {
  company = if followers.is_empty() { "" } else { " with {listed(followers)}" }
  rest = match left {
    [] => ""
    [one] => " {one} was left loose."
    else => " {listed(left)} were left, still joined."
  }

  "{name} lived {lived}, and is now in the record{company}.{rest}"
}

// These two go on from the news of a dating.
pub fn before_next_shell(news: Str, next: Str, is_shuffled: Bool) -> Text {
  if is_shuffled { "{news} Which shell comes next?" } else { "{news} Try {next} next." }
}

// The storm's question speaks for itself, unless there's a raft to report on.
pub fn before_storm(news: Str, shells_dated: Int) -> Text? {
  if shells_dated > 1 { "{news} {on_scars}" } else { none }
}

pub fn listed(names: [Text]) -> Text {
  if names.size <= 2 { return names.join(" and ") }
  "{names[..names.size - 1].join(", ")} and {names[names.size - 1]}"
}

pub fn on_refusal(name: Str, refusal: Refusal, site: Site) -> Text {
  match refusal {
    :unconvincing => "{name} needs a convincing match before it can join the record."
    :coincidence =>
      "Under the microscope, this likeness turns out to be luck. {name} belongs somewhere else."
    :not_yet_datable => "The record can’t date {name} yet, so date another shell first."
    :score_cannot_settle(truth) => {
      lived = site.span_text(truth.start, truth.last_year())
      years = truth.gap_years().map(year => "{site.calendar_year(year)}")
      skipped = if years.is_empty() { "no year" } else { years.join(" and ") }
      "The score can’t settle this one. {name} lived {lived} and skipped {skipped}."
    }
    :nearly(bands) => "Nearly! The microscope finds {bands.with_noun("band", "bands")} in the wrong year. A gap is missing or out of place."
    :wrong_beyond_record => "The overlap is right, but the older bands aren’t. Remove any gap among them, or date another shell first."
  }
}

// `name` is the strip that's chosen once the hint has been followed.
pub fn on_hint(name: Str, hint: Hint, was_taken_out: Bool) -> Text {
  message: Text = match hint {
    :try_another(_) =>
      "The record doesn’t reach back far enough for that shell yet. Try {name} first."
    :flip(_) => "{name} was lying backward, and is now the right way round."
    :slide(_, 0) => "{name}’s newest band is now in the right year."
    :slide(_, gaps_removed) => "{name}’s newest band is now in the right year. This hint also removed {gaps_removed.with_noun("wrong gap", "wrong gaps")}."
    :mend_gaps(truth) if truth.gaps.is_empty() => "{name} never skipped a year, so it needs no gap."
    :mend_gaps(truth) =>
      "{name} skipped {truth.gaps.size.with_noun("year", "years")}. Every band is now in its place."
    :ready => "{name} is exactly right. Add it to the record."
  }

  after_taking_out(name, was_taken_out, message)
}

pub fn on_wrong_guess(year: Int, calendar_year: Int, strips: [Strip]) -> Text {
  scarred = strips.filter(strip => strip.is_scarred_in(year)).map(strip => strip.shell.name)
  unharmed = (history.alive_in(year, strips) - scarred.size).with_noun("neighbor", "neighbors")
  "Only {scarred.join(" and ")} was scarred in {calendar_year}, while {unharmed} grew on unharmed. That was just a bite."
}
