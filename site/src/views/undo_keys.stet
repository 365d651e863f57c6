// Ctrl+Z and Ctrl+Shift+Z go by the guide's history, even in a box. The browser's own history knows
// only of typing, so it would pass over a paste or a new chapter, and take back something earlier.
import page
import widgets/shortcuts { Command }

import ../state/undoing { Direction }
import ./places

const commands = [
  Command { id: Direction.back, label: "Undo", keys: "mod+z" },
  Command { id: Direction.forward, label: "Redo", keys: "mod+shift+z" },
  Command { id: Direction.forward, label: "Redo", keys: "mod+y" },
]

pub fn direction_of(key: KeyEvent) -> Direction? {
  commands.first_where(command => command.keys == shortcuts.keys_of(key))?.id
}

pub fn press(key: KeyEvent) {
  direction = direction_of(key) else return
  key.prevent_default()
  move(direction)
}

// The browser's Undo is in its menus too. A box whose text isn't in the guide can keep it, by
// stopping this event.
pub fn replace_browsers_undo(input: TextEvent) {
  direction: Direction = match input.input_type {
    "historyUndo" => :back
    "historyRedo" => :forward
    else => return
  }

  input.prevent_default()

  // She couldn't see what became of the guide behind a dialog.
  if not page.exists("dialog[open]") { move(direction) }
}

fn move(direction: Direction) {
  is_done = if direction == :back { places.undo_draft() } else { places.redo_draft() }
  if not is_done { _ = undoing.go_one_change(direction) }
}
