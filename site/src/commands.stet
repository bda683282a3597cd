import widgets/shortcuts { Command }
import ./game

pub type Action = earlier | later | much_earlier | much_later | flip

pub const all: List<Command<Action>> = [
  Command { id: :earlier, label: "Slide a year earlier", keys: "left" },
  Command { id: :later, label: "Slide a year later", keys: "right" },
  Command { id: :much_earlier, label: "Slide ten years earlier", keys: "shift+left" },
  Command { id: :much_later, label: "Slide ten years later", keys: "shift+right" },
  Command { id: :flip, label: "Flip", keys: "f" },
]

pub fn run(command: Action) {
  match command {
    :earlier => game.slide(-1)
    :later => game.slide(1)
    :much_earlier => game.slide(-10)
    :much_later => game.slide(10)
    :flip => game.flip()
  }
}
