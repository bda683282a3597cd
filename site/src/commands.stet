import widgets/shortcuts { Command }
import ./focus { Source }
import ./game

pub type Action =
  | above
  | below
  | earlier
  | later
  | much_earlier
  | much_later
  | flip
  | add_gap
  | gap_earlier
  | gap_later
  | remove_gap
  | compare
  | accept_match
  | put_back
  | take_out
  | hint

// As a constant, this would stop the proof in app.stet, which can't see that its keys are valid.
pub fn all() -> List<Command<Action>> {
  [
    Command { id: :above, label: "Choose the slice above", keys: "up" },
    Command { id: :below, label: "Choose the slice below", keys: "down" },
    Command { id: :earlier, label: "Slide a year earlier", keys: "left" },
    Command { id: :later, label: "Slide a year later", keys: "right" },
    Command { id: :much_earlier, label: "Slide ten years earlier", keys: "shift+left" },
    Command { id: :much_later, label: "Slide ten years later", keys: "shift+right" },
    Command { id: :flip, label: "Flip", keys: "f" },
    Command { id: :add_gap, label: "Add a gap", keys: "g" },
    Command { id: :gap_earlier, label: "Move the gap earlier", keys: "," },
    Command { id: :gap_later, label: "Move the gap later", keys: "." },
    Command { id: :remove_gap, label: "Remove the gap", keys: "x" },
    Command { id: :compare, label: "Compare with the next slice, or the record", keys: "c" },
    Command { id: :accept_match, label: "Add to the record, or join", keys: "a" },
    Command { id: :put_back, label: "Put back as it started", keys: "r" },
    Command { id: :take_out, label: "Take out of its raft", keys: "t" },
    Command { id: :hint, label: "Take a hint", keys: "h" },
  ]
}

pub fn run(command: Action, source: Source = :key) {
  was_chosen = game.chosen_index
  match command {
    :above => game.choose_below(-1)
    :below => game.choose_below(1)
    :earlier => game.slide(-1)
    :later => game.slide(1)
    :much_earlier => game.slide(-10)
    :much_later => game.slide(10)
    :flip => game.flip()
    :add_gap => game.add_gap()
    :gap_earlier => game.move_gap(-1)
    :gap_later => game.move_gap(1)
    :remove_gap => game.remove_gap()
    :compare => game.compare_with_next()
    :accept_match => game.accept_match()
    :put_back => game.put_back()
    :take_out => game.take_out()
    :hint => game.take_hint()
  }

  went_to_strip = command is :above | :below or game.chosen_index != was_chosen
  focus.after_command(source, went_to_strip)
}
