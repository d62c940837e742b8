// The keys for Undo and Redo.
import widgets/shortcuts { Command }
import ./state/history { Direction }

const commands = [
  Command { id: Direction.undo, label: "Undo", keys: "mod+z" },
  Command { id: Direction.redo, label: "Redo", keys: "mod+shift+z" },
]

var listener = shortcuts.Listener()

// In a text field it's none, and the key is left to the browser.
pub fn on_page(key: KeyEvent) -> Direction? { @listener.press(key, commands) }

// For a text field that does its own undoing, in place of the browser.
pub fn in_field(key: KeyEvent) -> Direction? { on_page(KeyEvent { ..key, in_text_field: false }) }
