// The keyboard.
import widgets/shortcuts { Command }
import ./game
import ./rules/landscape { Letter }

pub type Order =
  | left
  | right
  | up
  | down
  | next_leg
  | backspace
  | clear
  | undo
  | hint
  | land
  | show(kingdom: Int)

pub const commands: List<Command<Order>> = [
  Command { id: :left, label: "Slide left", keys: "left" },
  Command { id: :right, label: "Slide right", keys: "right" },
  Command { id: :up, label: "Raise", keys: "up" },
  Command { id: :down, label: "Lower", keys: "down" },
  Command { id: :next_leg, label: "Go to the next leg", keys: "space" },
  Command { id: :backspace, label: "Take a letter back", keys: "backspace" },
  Command { id: :clear, label: "Empty the gaps", keys: "delete" },
  Command { id: :undo, label: "Undo", keys: "mod+z" },
  Command { id: :hint, label: "Hint", keys: "?" },
  Command { id: :land, label: "Land", keys: "enter" },
]

pub const convoy_commands: List<Command<Order>> = commands + [
  Command { id: :show(0), label: "Show a convoy's hamlet", keys: "1" },
  Command { id: :show(1), label: "Show its village", keys: "2" },
  Command { id: :show(2), label: "Show its town", keys: "3" },
]

var listener = shortcuts.Listener()

pub fn press(event: KeyEvent) {
  // Holding these down would otherwise land over and over, or spend every hint.
  if event.key is "Enter" | "?" and event.repeat { return event.prevent_default() }

  // A button that has the focus keeps its own keys.
  if event.key is " " | "Enter" and not event.target_is_self { return }
  if letter_of(event) is some(letter) {
    event.prevent_default()
    game.type_letter(letter)
  } else {
    obey(
      @listener.press(event, if game.is_convoy { convoy_commands } else { commands }) else return
    )
  }

  if not game.is_down { take_focus() }
}

// Takes the focus off the button that was last used, so that Space doesn't press it again.
pub fn take_focus() { Window.focus("game") }

fn letter_of(event: KeyEvent) -> Letter? {
  if event.ctrl or event.meta or event.alt or event.key.size != 1 { return none }
  Letter.of(event.key.upper_ascii()[0])
}

fn obey(order: Order) {
  match order {
    :left => game.nudge(-1, 0)
    :right => game.nudge(1, 0)
    :up => game.nudge(0, 1)
    :down => game.nudge(0, -1)
    :next_leg => game.choose_next_leg()
    :backspace => game.backspace()
    :clear => game.clear_gaps()
    :undo => game.undo_step()
    :hint => game.take_hint()
    :land => game.land()
    :show(kingdom) => game.show(kingdom)
  }
}
