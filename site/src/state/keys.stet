// The keys that move about the table and type into it.
import extra/data_table/cells { Move }
import widgets/shortcuts
import ./changes
import ./dragging
import ./selection
import ./typing

// Escape ends a drag and drops an entry, wherever the focus is.
pub fn escape(event: KeyEvent) {
  dragging.cancel()
  if typing.entry is none { return }
  typing.drop()
  event.prevent_default()
  selection.focus_table()
}

pub fn press_in_table(event: KeyEvent) {
  if event.in_text_field or event.alt { return }
  if typing.entry is not none { return press_in_entry(event) }
  has_modifier = event.ctrl or event.meta
  if cells.move_for(event.key, has_modifier, false) is some(move) {
    selection.move(move, extend: event.shift)
  } else if has_modifier {
    if not press_with_modifier(event) { return }
  } else if not press_plain(event.key) {
    return
  }

  event.prevent_default()
}

fn press_with_modifier(event: KeyEvent) -> Bool {
  match shortcuts.keys_of(event) else "" {
    "mod+a" => selection.select(selection.texts.whole())
    "mod+c" => changes.copy_selection()
    else => return false
  }

  true
}

fn press_plain(key: Str) -> Bool {
  match key {
    "Enter" | "F2" => typing.begin()
    "Delete" | "Backspace" => changes.clear()
    "Escape" => selection.go_to(selection.cursor.line, selection.cursor.column)
    _ if key.size == 1 and key[0] is '0'..='9' | '.' | ',' => typing.begin(typed: key)
    else => return false
  }

  true
}

pub fn press_in_entry(event: KeyEvent) {
  match event.key {
    "Enter" => keep_and_move(if event.shift { :up } else { :down })
    "Tab" => keep_and_move(if event.shift { :back } else { :forward })
    "ArrowUp" => keep_and_move(:up)
    "ArrowDown" => keep_and_move(:down)
    else => return
  }

  event.prevent_default()
  if typing.entry is none { selection.focus_table() }
}

// A range that was filled stays selected.
fn keep_and_move(move: Move) {
  if typing.keep_or_hold() and selection.size == 1 { selection.move(move) }
}
