// The keyboard's shortcuts.
import widgets/shortcuts { Command, Listener }
import ./state

type Action = undo | redo

const commands: List<Command<Action>> = [
  Command { id: :undo, label: "Undo", keys: "mod+z" },
  Command { id: :redo, label: "Redo", keys: "mod+shift+z" },
  Command { id: :redo, label: "Redo", keys: "mod+y" },
]

var listener = Listener()

pub fn press(event: KeyEvent) {
  pressed = @listener.press(event, commands) else return
  match pressed {
    :undo => state.undo()
    :redo => state.redo()
  }
}
