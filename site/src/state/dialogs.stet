// Which dialog is open.
import ../rules/grid { Side }
import ./dragging
import ./selection
import ./typing

pub type Dialog =
  | scale
  | point(side: Side, index: Size)
  | axes
  | probe
  | allowances
  | files
  | export_table
  | palette
  | help

pub var current: Dialog? = none

pub fn open(dialog: Dialog) {
  if not typing.keep_or_hold() { return }
  dragging.cancel()
  @current = dialog
}

// The work goes on in the table, even if a button opened the dialog.
pub fn close() {
  @current = none
  selection.focus_table()
}
