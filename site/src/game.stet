// The state of the game, and every way in which the player can change it. drag.stet works out which
// of those a pointer is asking for.
import storage
import ./advice
import ./dating
import ./drag
import ./gesture
import ./hints
import ./placement { Placement, century, max_gaps }
import ./puzzle { Puzzle }
import ./saving { Saved, SavedReef }
import ./sites { Site }

// What the player is working on. None of it is saved.
pub type Standing {
  // Once every strip is dated, this is one that can't be moved.
  pub readonly chosen_index: Int,
  // The loose strip that the chosen one is compared with, or none for the record.
  target: Int? = none,
  // The answer to what the player just did, which shows until they do something else.
  notice: Text? = none,
  // The gap that was added or touched last, by its reef and its strip's index.
  touched_gaps: Map<(Site, Int), Int> = Map(),
}

// Turning to a strip compares it with the record, and takes down the message.
fn Standing.turn_to(edit self, index: Int) {
  (@chosen_index, @target, @notice) = (index, none, none)
}

live saved = storage.slot("clamshells", Saved {}, on.outside_change: catch_up())

pub var site: Site = @saved.value.last_site()
var seed = @saved.value.reef_at(@site).seed
pub var puzzle = first_puzzle(@saved.value)

pub live order = @puzzle.bench_order()
live loose = @order.filter(index => not @puzzle.strips[index].is_dated)

pub var standing = Standing { chosen_index: @loose.first() else 0 }
pub live chosen_index = @standing.chosen_index
pub live target = @standing.target
pub live notice = @standing.notice

pub live targets: List<Int?> = [none]
  + @loose.filter(index => @puzzle.can_compare(@chosen_index, index)).map(index => some(index))

// Whether the bench itself shows that the chosen strip comes next, so saying so gives nothing away.
pub live is_plainly_next =
  @loose.first() == @chosen_index and (@loose.size == 1 or not @puzzle.is_shuffled)

// The year that the player is weighing as the storm's, which is marked on the bench.
pub var suspected_year: Int? = none

// Whether any strip has been moved since this reef was opened.
pub var has_moved = false

pub live record = @puzzle.record()
pub live first_known_year = @record.find_where(year => year is not none) else century
pub live chosen = @puzzle.strips[@chosen_index]
pub live target_series = if @target is some(index) { @puzzle.raft_series(index) } else { @record }
pub live overlap = @chosen.overlap(@target_series)
pub live storm = @puzzle.storm()
pub live is_joined = @puzzle.rafts.is_joined(@chosen_index)
pub live can_put_back = @puzzle.can_put_back(@chosen_index)

pub live target_name: Text? = @target.map(index => {
  advice.name_of_target(@puzzle.strips[index].shell.name, @puzzle.rafts.is_joined(index))
})

// The gap that the keys and buttons work on, if the chosen strip has any.
pub live chosen_gap: Int? = if @chosen.placement.gaps.is_empty() {
  none
} else {
  newest = @chosen.placement.gaps.size - 1
  min(@standing.touched_gaps.get((@site, @chosen_index)) else newest, newest)
}

tested claim @chosen.is_dated == @puzzle.is_complete()
tested claim @targets.has(@target)

// The page only takes for granted that a strip lines up with the record if it does.
tested claim if @is_plainly_next { @puzzle.can_be_dated(@chosen_index) }

tested claim if @has_moved and not drag.is_active {
  @saved.value.reef_at(@site) == SavedReef(@site, @seed, @puzzle)
}

// The names of the others in a strip's raft, from the top of the bench down.
pub fn raft_mates(index: Int) -> List<Text> {
  names_of(@order.filter(other => other != index and @puzzle.rafts.are_together(index, other)))
}

fn names_of(indexes: [Int]) -> List<Text> { indexes.map(index => @puzzle.strips[index].shell.name) }

fn first_puzzle(kept: Saved) -> Puzzle { kept.reef_at(kept.last_site()).restore() }

fn save() {
  latest = SavedReef(@site, @seed, @puzzle)
  @saved.change(it => it.keep(latest))
}

fn load(reef: SavedReef) {
  (@site, @seed, @puzzle) = (reef.site, reef.seed, reef.restore())
  @standing.turn_to(@loose.first() else 0)
  drag.forget()
  gesture.note(:reef_opened)
  @suspected_year = none
  @has_moved = false
}

// Follows another tab's moves on this reef, so that the next save here doesn't undo them.
fn catch_up() {
  latest = @saved.value.reef_at(@site)
  if latest == SavedReef(@site, @seed, @puzzle) { return }

  // The message is out of date, and so is the target if the shells are new.
  was = Standing {
    ..@standing,
    notice: none,
    target: if latest.seed == @seed { @target } else { none },
  }

  load(latest)
  go_back_to(was)
}

// Takes up an earlier standing, if its strip is still loose. Its target has to be on offer too.
pub fn go_back_to(was: Standing) {
  if @puzzle.strips[was.chosen_index].is_dated { return }
  @standing = was
  if not @targets.has(@target) { @standing.target = none }
}

pub fn visit(next: Site) {
  load(@saved.value.reef_at(next))
  save()
}

pub fn dive_again() {
  load(SavedReef { site: @site, seed: Random.below(1_000_000_000) })
  save()
}

pub fn choose(index: Int) {
  if not drag.is_active { switch_to(index) }
}

fn switch_to(index: Int) {
  if index == @chosen_index or @puzzle.strips[index].is_dated { return }
  @standing.turn_to(index)
}

// Chooses the strip that a pointer is on, and the gap too if it's on one.
pub fn take_hold(index: Int, gap: Int?) {
  switch_to(index)
  held = gap else return
  if @is_joined {
    @standing.notice = advice.on_fixed_gaps(@chosen.shell.name)
  } else {
    choose_gap(held)
  }
}

// Chooses a loose strip further down the bench, or up it, and wraps around at the ends.
pub fn choose_below(steps: Int) {
  at = @loose.find(@chosen_index) else return
  choose(@loose[(at + steps).floor_mod(@loose.size)])
}

pub fn choose_gap(gap: Int) { @standing.touched_gaps[(@site, @chosen_index)] = gap }

pub fn compare_with(next: Int?) {
  if next == @target or not @targets.has(next) { return }
  @standing.target = next
  @standing.notice = none
}

pub fn compare_with_next() {
  at = @targets.find(@target) else panic("the target is one of those on offer")
  compare_with(@targets[(at + 1) % @targets.size])
}

// Changes where the chosen strip lies, and takes down anything that was said of its old position.
// This doesn't save, since a drag does it at every step.
fn move_chosen(change: fn()) {
  before = copy @chosen.placement
  change()
  if @chosen.placement == before { return }
  @standing.notice = none
  @has_moved = true
}

fn place_chosen(placement: Placement) { move_chosen(() => @puzzle.place(@chosen_index, placement)) }

// Every move ends here, just once, even if it was refused. This replaces the message and saves. It
// also ends any drag where it is, since that would undo the move at its next step.
pub fn end_move(message: Text? = none) {
  drag.forget()
  @standing.notice = message
  save()
}

// One step of a drag, of a strip or of one of its gaps. A strip takes its raft along, as far as
// that has room.
pub fn carry(index: Int, gap: Int?, to: Placement) {
  distance = to.start - @puzzle.strips[index].placement.start
  move_chosen(() => if gap is none {
    @puzzle.slide(index, distance)
  } else {
    @puzzle.place(index, to)
  })
}

pub fn slide(years: Int) {
  claim never uses Puzzle.date

  move_chosen(() => @puzzle.slide(@chosen_index, years))
  end_move()
}

pub fn flip() {
  claim never uses Puzzle.date

  move_chosen(() => @puzzle.flip(@chosen_index))
  end_move()
}

pub fn add_gap() {
  claim never uses Puzzle.date

  if refuses_gap_change() { return }
  new_gap = @chosen.placement.gaps.size
  if new_gap < max_gaps { choose_gap(new_gap) }
  place_chosen(@chosen.with_new_gap(@target_series))
  end_move()
}

pub fn move_gap(years: Int) {
  claim never uses Puzzle.date

  if refuses_gap_change() { return }
  gap = @chosen_gap else return
  place_chosen(@chosen.placement.with_gap_moved(gap, @chosen.placement.gaps[gap] + years))
  end_move()
}

pub fn remove_gap() {
  claim never uses Puzzle.date

  if refuses_gap_change() { return }
  gap = @chosen_gap else return
  place_chosen(@chosen.with_gap_removed_by_player(gap, @record))
  end_move()
}

// If the chosen strip's gaps are fixed, this ends the move and says why.
fn refuses_gap_change() -> Bool {
  if @is_joined { end_move(message: advice.on_fixed_gaps(@chosen.shell.name)) }
  @is_joined
}

// Adds the chosen strip to whatever it's compared with.
pub fn accept_match() {
  if @target is some(index) { join_chosen(index) } else { date_chosen() }
}

fn join_chosen(other: Int) {
  claim never uses Puzzle.date

  if @puzzle.join(@chosen_index, other) {
    @standing.target = none
    end_move(message: advice.on_join(@chosen.shell.name, raft_mates(@chosen_index)))
  } else {
    end_move(message: advice.on_refused_join(@chosen.shell.name))
  }
}

pub fn take_out() {
  claim never uses Puzzle.date

  if not @is_joined { return }
  @puzzle.take_out(@chosen_index)
  end_move(message: advice.on_take_out(@chosen.shell.name))
}

pub fn put_back() {
  claim never uses Puzzle.date

  if not @can_put_back { return }
  was_joined = @is_joined
  move_chosen(() => @puzzle.put_back(@chosen_index))
  end_move(message: advice.on_put_back(@chosen.shell.name, was_joined))
}

pub fn date_chosen() {
  if @chosen.is_dated { return }
  name = copy @chosen.shell.name
  outcome = dating.date_with_raft(edit @puzzle, @chosen_index, copy @order) catch refusal {
    end_move(message: advice.on_refusal(name, refusal, @site))
    return
  }

  lived = @site.span_text(@chosen.placement.start, @chosen.placement.last_year())
  news = advice.on_dating(name, lived, names_of(outcome.dated[1..]), names_of(outcome.left))
  if @loose.first() is some(next) {
    switch_to(next)
    end_move(message: advice.before_next_shell(news, @chosen.shell.name, @puzzle.is_shuffled))
  } else {
    end_move(message: advice.before_storm(news, outcome.dated.size))
  }
}

pub fn take_hint() {
  claim never uses Puzzle.date

  if @chosen.is_dated { return }
  @standing.target = none
  was_joined = @is_joined
  var hint = hints.Hint.ready
  move_chosen(() => { hint = hints.follow(edit @puzzle, @chosen_index) })
  was_taken_out = was_joined and not @is_joined
  if hint != :ready { @puzzle.count_hint() }
  if hint is :try_another(index) { switch_to(index) }
  end_move(message: advice.on_hint(@chosen.shell.name, hint, was_taken_out))
}

pub fn suspect(year: Int) { @suspected_year = year }

pub fn guess_storm(year: Int) {
  if @puzzle.guess_storm(year) {
    save()
  } else {
    suspect(year)
    @standing.notice = advice.on_wrong_guess(year, @site.calendar_year(year), @puzzle.strips)
  }
}

pub fn reveal_storm() {
  @puzzle.reveal_storm()
  save()
}
