// The keyboard's shortcuts, so that a queue can be worked without the mouse.
import widgets/shortcuts { Command }
import ../desk
import ./dialogs

pub type Shortcut = accept | allow_offset | reject | next | previous | add | undo | redo | help

pub const commands: List<Command<Shortcut>> = [
  Command { id: :accept, label: "Accept the report", keys: "a" },
  Command { id: :allow_offset, label: "Allow that its clock was offset", keys: "o" },
  Command { id: :reject, label: "Reject it", keys: "r" },
  Command { id: :next, label: "Next report", keys: "j" },
  Command { id: :previous, label: "Previous report", keys: "k" },
  Command { id: :add, label: "New report", keys: "n" },
  Command { id: :undo, label: "Undo", keys: "mod+z" },
  Command { id: :redo, label: "Redo", keys: "mod+shift+z" },
  Command { id: :help, label: "This help", keys: "?" },
]

var listener = shortcuts.Listener()

pub fn press(key: KeyEvent) {
  // A key that's held down would run through the whole queue.
  if @listener.press(key, commands) is some(shortcut) and not key.repeat { run(shortcut) }
}

fn run(shortcut: Shortcut) {
  match shortcut {
    :accept => desk.decide(:accepted(desk.correction else return))
    :allow_offset => desk.decide(:offset)
    :reject => desk.decide(:rejected)
    :next => desk.move_by(1)
    :previous => desk.move_by(-1)
    :add => dialogs.open(:add_report)
    :undo => desk.go_back()
    :redo => desk.go_forward()
    :help => dialogs.open(:help)
  }
}
