// Steps and questions for page tests. Those for a finger or a mouse are in pointing.tests.
// A first visit always has this lagoon:
//
//   Barnaby  1985–2026  collected alive
//   Nacre    1971–2008
//   Ripple   1955–1994  backward
//   Fathom   1942–1977  skipped 1963
//   Sable    1927–1962  backward
import json
import test_tabs { BrowserTab, css, open_blank_tab, wait }
import ./commands
import ./reef
import ./saving { Saved, SavedReef, SavedStrip }
import ./sites { Site }

pub const lanes = css(".lanes")
pub const chosen_grip = css(".chosen .grip")
pub const current_knob = css(".knob.current")
pub const picker = css(".target")

pub fn open_save(saved: Str) -> BrowserTab {
  tab = open_blank_tab()
  tab.store(:local, "clamshells", saved)
  tab.visit("/")
  tab
}

// The loose strips, from the top of the bench down.
pub fn loose_names(tab: BrowserTab) -> List<Text> { tab.texts(css(".lane:not(.dated) b")) }

pub fn all_years(tab: BrowserTab) -> List<Text> {
  loose_names(tab).map(name => "{name} {years(tab, name) else ""}")
}

pub fn grip(name: Str) -> Text { css(".grip[aria-label={name}]") }

pub fn text(tab: BrowserTab, selector: Str) -> Text { tab.texts(css(selector)).join(" | ") }

pub fn years(tab: BrowserTab, name: Str) -> Text? { tab.attribute(grip(name), "aria-valuetext") }

// The calendar year that a strip starts in, given its grip, or that a gap lies in, given its knob.
pub fn first_year(tab: BrowserTab, handle: Str) -> Int {
  label = tab.attribute(handle, "aria-valuetext") else panic("a handle has its years")
  label.first_bytes(4).to_int() else panic("they begin with a number")
}

// Each command's key, and the two others that the game acts on. Tab is left to the browser.
pub fn every_key() -> List<Text> {
  commands.all().map(command => "{command.keys}") + ["escape", "enter"]
}

// Slides the chosen strip with the keys, until it starts in this calendar year.
pub fn slide_to(tab: BrowserTab, year: Int) {
  distance = year - first_year(tab, chosen_grip)
  key = if distance < 0 { "left" } else { "right" }
  for _ in 0..distance.abs() / 10 { tab.press("shift+{key}") }
  for _ in 0..distance.abs() % 10 { tab.press(key) }
}

// Moves the current gap to this calendar year with the keys. They count in bands, so they have to
// allow for any gap that will be older.
pub fn move_gap_to(tab: BrowserTab, year: Int, older_gaps: Int = 0) {
  bands_to_left = tab.attribute(current_knob, "aria-valuenow")?.to_int() else panic("it has a gap")
  distance = year - first_year(tab, chosen_grip) - older_gaps - bands_to_left
  for _ in 0..distance.abs() {
    tab.press(if distance < 0 { "," } else { "." })
  }
}

// Gives the chosen strip, which has no gap yet, this first year and these gaps, oldest first.
pub fn put_at(tab: BrowserTab, start: Int, gaps: [Int] = []) {
  for older_gaps, year in gaps {
    tab.press("g")
    still_to_slide = start - first_year(tab, chosen_grip)
    move_gap_to(tab, year - still_to_slide, older_gaps: older_gaps)
  }

  slide_to(tab, start)
}

// Chooses a strip that has no gap yet, and puts it in these years.
pub fn put(tab: BrowserTab, name: Str, start: Int, flips: Bool = false, gaps: [Int] = []) {
  tab.focus(grip(name))
  if flips { tab.press("f") }
  put_at(tab, start, gaps: gaps)
}

pub fn compare_with(tab: BrowserTab, name: Str) {
  tab.click(picker)
  tab.click(css("[role=menuitemradio]", text: name))
}

// What "Compare with" offers.
pub fn targets(tab: BrowserTab) -> Text {
  tab.click(picker)
  offered = text(tab, "[role=menuitemradio]")
  tab.press("escape")
  offered
}

// Dates the chosen shell, or else the one that its hint names. Three hints put any strip right, and
// one that names another shell isn't among them.
pub fn date_one_by_hints(tab: BrowserTab) {
  (asked, dated) = (text(tab, ".chosen b"), tab.count(css(".dated")))
  tab.press("h")
  if text(tab, ".chosen b") != asked { tab.press("h") }
  for key in ["h", "h", "a"] { tab.press(key) }
  expect tab.count(css(".dated")) == dated + 1
}

// Dates these shells in turn, each of which has to be within the record's reach.
pub fn date_by_hints(tab: BrowserTab, names: [Str]) {
  for name in names {
    tab.focus(grip(name))
    date_one_by_hints(tab)
    expect tab.count(grip(name)) == 0
  }
}

pub fn hints_counted(tab: BrowserTab, site: Site) -> Int {
  saved = tab.stored(:local, "clamshells") else panic("a hint is saved")
  json.decode<Saved>(saved).reef_at(site).hints_used
}

pub fn date_nacre_and_ripple(tab: BrowserTab) {
  slide_to(tab, 1971)
  tab.click("Add to record")
  tab.click("Flip")
  slide_to(tab, 1955)
  tab.click("Add to record")
}

// Leaves Fathom loose in its true place, with a gap that the player put there.
pub fn match_fathom(tab: BrowserTab) {
  date_nacre_and_ripple(tab)
  slide_to(tab, 1943)
  for key in ["g", ",", ",", ","] { tab.press(key) }
}

// This takes two hints for Fathom, and asks for one more that isn't needed.
pub fn date_all_but_sable(tab: BrowserTab) {
  date_nacre_and_ripple(tab)
  date_one_by_hints(tab)
}

// This takes a third hint, for Sable.
pub fn date_the_lagoon(tab: BrowserTab) {
  date_all_but_sable(tab)
  for key in ["f", "h", "a"] { tab.press(key) }
}

pub fn reading(tab: BrowserTab) -> Text { text(tab, ".gauge, .headline") }

// What each joined strip says of its raft, from the top of the bench down.
pub fn raft_marks(tab: BrowserTab) -> List<Text> {
  tab.texts(css(".raft")).map(mark => mark.replace(" ,", ","))
}

// Leaves Nacre chosen at 1949–1986, in a raft with Ripple at 1933–1972.
pub fn join_nacre_to_ripple(tab: BrowserTab) {
  tab.press_in(grip("Ripple"), "f")
  put(tab, "Nacre", 1949)
  compare_with(tab, "Ripple")
  tab.click("Join")
}

// Opens the Outer Wall with all of its loose shells in one raft, and Bosun's turn next. The newest
// so many are in their true years, and the rest are a year late. Dating it gives the longest
// messages.
pub fn open_great_raft(tab: BrowserTab, in_place: Int) {
  shells = reef.generate(:wall, 1)
  strips = List.filled_by(shells.size, index => {
    truth = shells[index].truth
    SavedStrip {
      start: truth.start + if index <= in_place { 0 } else { 1 },
      is_flipped: truth.is_flipped,
      gaps: truth.gaps,
      is_dated: index == 0,
      raft: 1,
    }
  })

  tab.store(:local, "clamshells", json.encode(Saved { reefs: [SavedReef { site: :wall, strips }] }))
  tab.reload()
  tab.focus(grip("Bosun"))
  wait(100ms)
}
