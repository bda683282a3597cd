import icons { Icon }
import ../advice
import ../commands
import ../drag
import ../focus
import ../game
import ../matching { Overlap }
import ../placement { century }
import ../strip { Strip }
import ./bands { Ribbon }
import ./gap { Gap }
import ./slice { Slice }

// How many years of the bench a strip's tag needs.
const tag_years = 22

pub view Lane(index: Int, row: Int, strip: Strip) {
  live is_chosen = index == game.chosen_index and not strip.is_dated

  <li
    class="lane"
    class.dated={strip.is_dated}
    class.chosen={@is_chosen}
    style.top="calc({row} * var(--lane-height))"
    style.--start="{strip.placement.start}%"
    style.--length="{strip.placement.length()}%"
  >
    if @is_chosen { <Guides/> }
    <div class="strip" on.touchend={focus.after_touch(event.handle, @is_chosen)}>
      <Slice strip={strip}/>
      if not strip.is_dated { <Grip index={index} strip={strip}/> }
      for gap in 0..strip.placement.gaps.size {
        <Gap placement={strip.placement} gap={gap} is_movable={@is_chosen}/>
      }
      <RaftMark index={index}/>
    </div>
    <Tag index={index} strip={strip} is_chosen={@is_chosen}/>
  </li>
}

// Repeats the target's colors just above the chosen strip, and marks where the two are in step.
view Guides() {
  run = game.overlap.longest_run

  <div class="ribbon"><Ribbon series={game.target_series}/></div>
  if run.length >= matching.telling_run {
    <div class="run" style.left="{run.start}%" style.width="{run.length}%"></div>
  }
}

// Both a strip and its tag have one of these, and lane.css shows whichever there's room for.
view RaftMark(index: Int, ...p) {
  number = game.puzzle.rafts.numbers[index] else return

  <p class="raft" ...>
    <span class="flag">
      <Icon name={icons.link}/>"Raft {number}"
      <span class="sr-only">", with {advice.listed(game.raft_mates(index))}"</span>
    </span>
  </p>
}

// The empty handler makes the grip keep the pointer. Its moves then bubble up to the bench.
view Grip(index: Int, strip: Strip) {
  <div
    id={focus.grip_id(index)}
    class="grip"
    role="slider"
    tabindex="0"
    aria-label={strip.shell.name}
    aria-valuemin="0"
    aria-valuemax={century - strip.placement.length()}
    aria-valuenow={strip.placement.start}
    aria-valuetext={years_text(strip)}
    aria-describedby={if game.puzzle.rafts.is_joined(index) { "raft-{index}" } else { none }}
    on.focus={game.choose(index)}
    on.keydown.enter={if not event.repeat { commands.run(:accept_match) }}
    on.pointerdown={drag.grab(index, event)}
    on.pointermove={}
  ></div>
}

// The chosen strip is scored against the record, and every other strip against the chosen one.
view Tag(index: Int, strip: Strip, is_chosen: Bool) {
  live with_record = strip.overlap(game.record)
  live with_chosen = strip.overlap(game.chosen.series())

  // A raft's number makes the tag wider, so then it takes the side that has more room.
  years_needed = if game.puzzle.rafts.is_joined(index) {
    (century - strip.placement.length()) / 2
  } else {
    tag_years
  }

  <div class="tag" class.after={strip.placement.start < years_needed}>
    <RaftMark id="raft-{index}" index={index}/>
    <p class="title">
      <b>{strip.shell.name}</b>
      " {strip.shell.centimeters()} cm · "
      if strip.is_dated {
        {years_text(strip)}
      } else if is_chosen {
        "{years_text(strip)}?"
      } else {
        "undated"
      }
    </p>
    if is_chosen and @with_record.years == 0 {
      if game.target is none { <p class="cue">"drag me →"</p> }
    } else if is_chosen {
      <OverlapLine overlap={@with_record} other="the record"/>
    } else if not game.chosen.is_dated and @with_chosen.years > 0 {
      <OverlapLine overlap={@with_chosen} other={game.chosen.shell.name}/>
    } else if index == 0 {
      <p>"collected alive"</p>
    }
  </div>
}

view OverlapLine(overlap: Overlap, other: Str) {
  verdict = overlap.verdict()
  years = overlap.years.with_noun("year", "years")

  <p class="overlap verdict-{verdict.name}">
    if verdict == :too_short {
      "only {years} with {other}"
    } else {
      "scores {overlap.score} with {other}, {years}"
    }
  </p>
}

fn years_text(strip: Strip) -> Text {
  game.site.span_text(strip.placement.start, strip.placement.last_year())
}
