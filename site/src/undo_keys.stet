// The keys for Undo and Redo.
import widgets/shortcuts { Command }

pub type Shortcut = undo | redo

const commands = [
  Command { id: Shortcut.undo, label: "Undo", keys: "mod+z" },
  Command { id: Shortcut.redo, label: "Redo", keys: "mod+shift+z" },
]

var listener = shortcuts.Listener()

// In a text field it's none, and the key is left to the browser.
pub fn on_page(key: KeyEvent) -> Shortcut? { @listener.press(key, commands) }

// For a text field that does its own undoing, in place of the browser.
pub fn in_field(key: KeyEvent) -> Shortcut? { on_page(KeyEvent { ..key, in_text_field: false }) }
