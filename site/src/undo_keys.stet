// The keys for Undo and Redo, which the page and the supports' fields both listen for.
import widgets/shortcuts

pub type Shortcut = undo | redo

pub const commands: List<shortcuts.Command<Shortcut>> = [
  shortcuts.Command { id: Shortcut.undo, label: "Undo", keys: "mod+z" },
  shortcuts.Command { id: Shortcut.redo, label: "Redo", keys: "mod+shift+z" },
]
