// The keyboard's commands.
import widgets/shortcuts { Command }
import ./hint
import ./panels
import ./play
import ./rules/grid { Direction }

pub type Action = tilt(Direction) | undo | redo | restart | hint | menu | help

pub const commands: List<Command<Action>> = [
  Command { id: :tilt(:up), label: "Tilt up", keys: "up" },
  Command { id: :tilt(:down), label: "Tilt down", keys: "down" },
  Command { id: :tilt(:left), label: "Tilt left", keys: "left" },
  Command { id: :tilt(:right), label: "Tilt right", keys: "right" },
  Command { id: :undo, label: "Undo", keys: "z" },
  Command { id: :redo, label: "Redo", keys: "y" },
  Command { id: :restart, label: "Restart", keys: "r" },
  Command { id: :hint, label: "Hint", keys: "h" },
  Command { id: :menu, label: "Open the menu", keys: "m" },
  Command { id: :help, label: "How to play", keys: "?" },
]

var listener = shortcuts.Listener()

pub fn press(event: KeyEvent) {
  command = @listener.press(event, commands) else return
  match command {
    // A held key would spend tilt after tilt creeping through syrup.
    :tilt(direction) => if not event.repeat { play.tilt(direction) }
    :undo => play.step_back()
    :redo => play.step_forward()
    :restart => play.start_over()
    :hint => hint.give()
    :menu => panels.open(:menu)
    :help => panels.open(:help)
  }
}
