// Which dialog is open.
import ../rules/grid { Side }
import ./dragging
import ./selection

pub type Dialog =
  | scale
  | point(side: Side, index: Size)
  | axes
  | probe
  | allowances
  | files
  | export_table
  | palette
  | help

pub var current: Dialog? = none

pub fn open(dialog: Dialog) {
  dragging.cancel()
  @current = dialog
}

// The work goes on in the table, even if a button opened the dialog.
pub fn close() {
  @current = none
  selection.focus_table()
}
