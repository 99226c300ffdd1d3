// The keyboard's shortcuts, and which dialog is open.
import widgets/shortcuts { Command }
import ./driving
import ./hand { Tool }
import ./plan

pub type Popup = help | print
pub type Action = pick(Tool) | abandon | undo | redo | pause | show(Popup)

pub const all: List<Command<Action>> = [
  Command { id: :pick(:lane), label: "Lane", keys: "1" },
  Command { id: :pick(:avenue), label: "Avenue", keys: "2" },
  Command { id: :pick(:highway), label: "Highway", keys: "3" },
  Command { id: :pick(:landmark), label: "Landmark", keys: "l" },
  Command { id: :pick(:eraser), label: "Eraser", keys: "e" },
  Command { id: :pick(:mover), label: "Move", keys: "m" },
  Command { id: :abandon, label: "Drop the stroke", keys: "escape" },
  Command { id: :undo, label: "Undo", keys: "mod+z" },
  Command { id: :redo, label: "Redo", keys: "mod+shift+z" },
  Command { id: :pause, label: "Pause or drive", keys: "p" },
  Command { id: :show(:print), label: "Print", keys: "mod+p" },
  Command { id: :show(:help), label: "Help", keys: "?" },
]

pub var popup: Popup? = none
var listener = shortcuts.Listener()

pub fn show(choice: Popup?) { @popup = choice }

pub fn press(event: KeyEvent) {
  match @listener.press(event, all) else return {
    :pick(tool) => hand.pick(tool)
    :abandon => hand.abandon()
    :undo => plan.step_back()
    :redo => plan.step_forward()
    :pause => driving.toggle_pause()
    :show(choice) => show(choice)
  }
}
