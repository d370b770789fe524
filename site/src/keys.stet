// The keyboard's commands.
import widgets/shortcuts { Command }
import ./aim
import ./hint
import ./panels
import ./play
import ./rules/grid { Direction }

pub type Action =
  | tilt(Direction)
  | preview(Direction)
  | end_preview
  | undo
  | redo
  | restart
  | hint
  | menu
  | help

pub const commands: List<Command<Action>> = [
  Command { id: :tilt(:up), label: "Tilt up", keys: "up" },
  Command { id: :tilt(:down), label: "Tilt down", keys: "down" },
  Command { id: :tilt(:left), label: "Tilt left", keys: "left" },
  Command { id: :tilt(:right), label: "Tilt right", keys: "right" },
  Command { id: :preview(:up), label: "Preview up", keys: "shift+up" },
  Command { id: :preview(:down), label: "Preview down", keys: "shift+down" },
  Command { id: :preview(:left), label: "Preview left", keys: "shift+left" },
  Command { id: :preview(:right), label: "Preview right", keys: "shift+right" },
  Command { id: :end_preview, label: "End that preview", keys: "escape" },
  Command { id: :undo, label: "Undo", keys: "z" },
  Command { id: :redo, label: "Redo", keys: "y" },
  Command { id: :restart, label: "Restart", keys: "r" },
  Command { id: :hint, label: "Hint", keys: "h" },
  Command { id: :menu, label: "Open the menu", keys: "m" },
  Command { id: :help, label: "How to play", keys: "?" },
]

var listener = shortcuts.Listener()

pub fn press(event: KeyEvent) {
  command = @listener.press(event, commands) else return

  // A held key would spend tilt after tilt creeping through syrup.
  if command is :tilt(_) and event.repeat { return }

  // These end the preview even if they leave the game as it was.
  if command is :tilt(_) | :undo | :redo | :restart { aim.end_key_preview() }
  match command {
    :tilt(direction) => play.tilt(direction)
    :preview(direction) => aim.preview_by_key(direction)
    :end_preview => aim.end_key_preview()
    :undo => play.step_back()
    :redo => play.step_forward()
    :restart => play.start_over()
    :hint => hint.give()
    :menu => panels.open(:menu)
    :help => panels.open(:help)
  }
}
