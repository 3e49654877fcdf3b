import widgets/shortcuts { Command }
import ../rules/physics { Mass }
import ../rules/vector { Vector }
import ./display
import ./gestures
import ./survey
import ./theory

pub type Order =
  | send
  | add
  | nudge(x: Int, y: Int)
  | weigh(Mass)
  | remove
  | undo
  | redo
  | let_go
  | toggle_paths
  | toggle_aside

// These are the ones that the help lists one by one.
pub const listed: List<Command<Order>> = [
  Command { id: :send, label: "Send a beacon", keys: "s" },
  Command { id: :add, label: "Add a trial mass", keys: "a" },
  Command { id: :remove, label: "Remove the chosen mass", keys: "delete" },
  Command { id: :toggle_paths, label: "Show or hide other paths", keys: "p" },
  Command { id: :toggle_aside, label: "Set the chosen pass aside, or bring it back", keys: "x" },
  Command { id: :undo, label: "Undo", keys: "mod+z" },
  Command { id: :redo, label: "Redo", keys: "mod+shift+z" },
  Command { id: :let_go, label: "Cancel a drag", keys: "escape" },
]

const unlisted: List<Command<Order>> = [
  Command { id: :remove, label: "Remove the chosen mass", keys: "backspace" },
  Command { id: :nudge(-1, 0), label: "Move left", keys: "left" },
  Command { id: :nudge(1, 0), label: "Move right", keys: "right" },
  Command { id: :nudge(0, -1), label: "Move up", keys: "up" },
  Command { id: :nudge(0, 1), label: "Move down", keys: "down" },
]

const digits: List<Command<Order>> = List.filled_by(9, index => {
  Command { id: Order.weigh(index + 1), label: "Set the mass", keys: "{index + 1}" }
})

var listener = shortcuts.Listener()

pub fn press(event: KeyEvent) {
  order = @listener.press(event, listed + unlisted + digits) else return
  if event.repeat and order is :send | :add | :remove | :toggle_paths | :toggle_aside { return }
  match order {
    :send => survey.send_beacon()
    :add => _ = theory.add_near(Vector {})
    :nudge(x, y) => theory.nudge(x, y)
    :weigh(mass) => theory.set_mass(mass)
    :remove => theory.remove_chosen()
    :undo => theory.step_back()
    :redo => theory.step_forward()
    :let_go => gestures.cancel()
    :toggle_paths => display.toggle_other_paths()
    :toggle_aside => if survey.chosen_pass is some(number) { survey.toggle_aside(number) }
  }
}
