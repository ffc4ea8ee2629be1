// The keyboard's shortcuts.
import widgets/shortcuts { Command }
import ./calendar { Kind, Part }
import ./painter
import ./planner

pub type Shortcut = kind(Kind?) | part(Part) | undo | redo

pub const commands: List<Command<Shortcut>> = [
  Command { id: :kind(:vacation), label: "Paint vacation", keys: "v" },
  Command { id: :kind(:sick), label: "Paint sick leave", keys: "s" },
  Command { id: :kind(:family), label: "Paint family leave", keys: "f" },
  Command { id: :kind(:unpaid), label: "Paint unpaid leave", keys: "u" },
  Command { id: :kind(none), label: "Erase leave", keys: "e" },
  Command { id: :part(:whole), label: "Whole days", keys: "w" },
  Command { id: :part(:morning), label: "Mornings", keys: "m" },
  Command { id: :part(:afternoon), label: "Afternoons", keys: "a" },
  Command { id: :undo, label: "Undo", keys: "mod+z" },
  Command { id: :redo, label: "Redo", keys: "mod+shift+z" },
]

var listener = shortcuts.Listener()

pub fn press(event: KeyEvent) {
  if event.key == "Escape" { painter.cancel() }
  shortcut = @listener.press(event, commands) else return
  match shortcut {
    :kind(kind) => painter.choose_kind(kind)
    :part(part) => painter.choose_part(part)
    :undo => planner.undo_change()
    :redo => planner.redo_change()
  }
}
