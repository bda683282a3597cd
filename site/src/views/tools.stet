import icons { Icon }
import widgets/menus
import ../commands
import ../focus
import ../game
import ../placement { max_gaps }

pub view Tools() {
  live has_no_gap = game.chosen_gap is none

  <div class="tools">
    <div role="group" aria-label="Slice">
      <Tool label="Slide earlier" keys="←" on.click={game.slide(-1)}>
        <Icon name={icons.arrow_left}/>
      </Tool>
      <Tool label="Slide later" keys="→" on.click={game.slide(1)}>
        <Icon name={icons.arrow_right}/>
      </Tool>
      <button data-tip="Turn it end for end" data-tip-keys="F" on.click={game.flip()}>
        <Icon name={icons.arrow_left_right}/>"Flip"
      </button>
    </div>
    <div role="group" aria-label="Gaps">
      <button
        data-tip="Insert a skipped year"
        data-tip-keys="G"
        disabled={game.chosen.placement.gaps.size == max_gaps}
        on.click={game.add_gap()}
      >
        "Add gap"
      </button>
      <Tool label="Move gap earlier" keys="," disabled={@has_no_gap} on.click={game.move_gap(-1)}>
        <Icon name={icons.chevron_left}/>
      </Tool>
      <Tool label="Move gap later" keys="." disabled={@has_no_gap} on.click={game.move_gap(1)}>
        <Icon name={icons.chevron_right}/>
      </Tool>
      <Tool label="Remove gap" keys="X" disabled={@has_no_gap} on.click={game.remove_gap()}>
        <Icon name={icons.x}/>
      </Tool>
    </div>
    <button data-tip="Do the next step for me" data-tip-keys="H" on.click={game.take_hint()}>
      <Icon name={icons.lightbulb}/>"Hint"
    </button>
    <TargetPicker/>
    <Tool label="Put back" keys="R" disabled={not game.can_put_back} on.click={game.put_back()}>
      <Icon name={icons.rotate_ccw}/>
    </Tool>
    <button
      data-tip="Free it from its raft"
      data-tip-keys="T"
      disabled={not game.is_joined}
      on.click={game.take_out()}
    >
      "Take out"
    </button>
    // The key makes these two buttons, so that a double click on Join doesn't date the raft too.
    <button
      key={game.target is none}
      class="primary"
      disabled={game.overlap.verdict() != :convincing}
      on.click={commands.run(:accept_match, source: focus.source_of(event))}
    >
      if game.target is none { "Add to record" } else { "Join" }
    </button>
  </div>
}

// A select would keep the letter keys for itself after a pick, and the game needs those.
view TargetPicker() {
  <menus.Menu class="target" data-tip="Match it against another slice" data-tip-keys="C">
    view label() {
      <span><small>"Compare with "</small>{name_of(game.target)}</span>
      <Icon name={icons.chevron_down}/>
    }
    for target in game.targets key (target else -1) {
      <menus.RadioItem checked={target == game.target} on.click={game.compare_with(target)}>
        {name_of(target)}
      </menus.RadioItem>
    }
  </menus.Menu>
}

fn name_of(target: Int?) -> Text {
  if target is some(index) { game.puzzle.strips[index].shell.name } else { "The record" }
}

view Tool(label: Str, keys: Str, children: view(), ...button) {
  <button class="icon" aria-label={label} data-tip={label} data-tip-keys={keys} ...>
    children()
  </button>
}
