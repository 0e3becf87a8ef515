// The keyboard.
import widgets/shortcuts { Command }
import ./game

pub type Order = left | right | up | down | undo

pub const commands: List<Command<Order>> = [
  Command { id: :left, label: "Slide left", keys: "left" },
  Command { id: :right, label: "Slide right", keys: "right" },
  Command { id: :up, label: "Raise", keys: "up" },
  Command { id: :down, label: "Lower", keys: "down" },
  Command { id: :undo, label: "Undo", keys: "mod+z" },
]

var listener = shortcuts.Listener()

pub fn press(event: KeyEvent) {
  if @listener.press(event, commands) is some(order) { obey(order) }
}

fn obey(order: Order) {
  match order {
    :left => game.nudge(-1, 0)
    :right => game.nudge(1, 0)
    :up => game.nudge(0, 1)
    :down => game.nudge(0, -1)
    :undo => game.undo_step()
  }
}
