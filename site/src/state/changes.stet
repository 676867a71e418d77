// Changes to the selected cells. Each is one step for Undo, and says what it did.
import extra/data_table/clipboard_text
import ../rules/edits
import ../rules/grid { Range }
import ../rules/input { refuse }
import ../rules/project { Layer, Project }
import ./document
import ./news
import ./selection

// Commits a change to a range's currents, and tells how many cells it reached.
pub fn apply(verb: Str, layer: Layer, range: Range, next: Project) {
  proved require document.current.allows_edit(next, selection.layer)

  changed = document.current.count_changes(next, layer)
  locked = if layer == :limits { edits.count_locked(next.limits, range) } else { 0 }
  news.report(document.commit(next) and changed > 0, "{verb} {changed.with_noun("cell", "cells")}.")
  if locked > 0 {
    news.add("{locked.with_noun("locked cell was", "locked cells were")} left alone.")
  }
}

pub fn fill(layer: Layer, range: Range, text: Str) {
  proved require layer == selection.layer

  apply("Set", layer, range, document.current.filling(layer, range, text))
}

// A limit becomes zero, and a cell of the ceiling becomes untested.
pub fn clear() {
  fill(selection.layer, selection.range, if selection.layer == :limits { "0" } else { "" })
}

// A single value fills the selection, and any more go in from its corner.
pub fn paste(text: Str) {
  values = clipboard_text.read(text)
  if text.is_empty() or values.is_empty() { return }
  if values is [[only]] { return fill(selection.layer, selection.range, only) }

  (top, left, width) = (selection.range.top, selection.range.left, values[0].size)
  if values.any(line => line.size != width) {
    refuse("The pasted rows aren't all the same length.")
  }

  range = Range { top, bottom: top + values.size - 1, left, right: left + width - 1 }
  if not selection.texts.whole().has(range.bottom, range.right) {
    refuse("{values.size} × {width} cells don't fit from here, so nothing was pasted.")
  }

  apply("Pasted", selection.layer, range, document.current.entering(selection.layer, range, values))
  selection.select(range)
}

pub action copy_selection() {
  restart if running

  range = selection.range
  count = selection.size.with_noun("cell", "cells")
  lines =
    selection.texts.rows[range.top..=range.bottom].map(line => copy line[range.left..=range.right])
  if await Clipboard.write(clipboard_text.write(lines)) {
    news.tell("Copied {count}.")
  } else {
    news.warn("This browser wouldn't copy them.")
  }
}

pub fn undo() { travel("Undone.", () => document.go_back()) }

pub fn redo() { travel("Redone.", () => document.go_forward()) }

// Shows the table that a step of history changed, so that nothing changes out of sight.
fn travel(message: Str, step: fn() -> Bool) {
  before = copy document.current
  if not step() { return news.report_no_change() }
  if document.current.limits != before.limits {
    selection.show(:limits)
  } else if document.current.ceiling != before.ceiling {
    selection.show(:ceiling)
  }

  news.tell(message)
}
