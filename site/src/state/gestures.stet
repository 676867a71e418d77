// Tells a click on a cell from a sweep across several, and finds the cell of a double click.
//
// A press that ends an entry can change the verdict and move the table, so another cell may come
// under a pointer that hasn't moved. So these go by where the pointer was pressed, and not only by
// the cell that hears the event.
import ./requests
import ./selection
import ./typing

// A press that moves less than this many pixels is a click, anywhere on the page.
pub const slop = 3.0

// `event` has the pointer and the cell as they were.
data Press { row: Size, column: Size, event: PointerEvent }

// Whether the pointer is where the cell was, or hasn't left a spot on its edge or on a mark that
// juts out of it.
fn Press.is_under(self, pointer: PointerEvent) -> Bool {
  (across, down) = (pointer.client_x - @event.client_x, pointer.client_y - @event.client_y)
  (0.0 <= @event.x + across < @event.width and 0.0 <= @event.y + down < @event.height)
    or max(across.abs(), down.abs()) < slop
}

// The last two presses, which are the two halves of a double click when one comes.
var earlier_press: Press? = none
var latest_press: Press? = none

// A sweep is `held` until the pointer leaves the place where it was pressed.
type Sweep = idle | held | moving

var sweep = Sweep.idle

task end_sweep {
  run while @sweep != :idle

  await Window.wait_for(["pointerup", "pointercancel", "blur"])
  @sweep = :idle
}

// A press on another cell goes there even from an entry that isn't a current.
pub fn press(row: Size, column: Size, event: PointerEvent) {
  if event.button != 0 or (selection.is_cursor(row, column) and typing.entry is not none) { return }
  typing.keep_or_drop()
  selection.go_to(row, column, extend: event.shift)
  @earlier_press = @latest_press
  @latest_press = Press { row, column, event }
  @sweep = if event.touch { :idle } else { :held }
}

pub fn move_over(row: Size, column: Size, event: PointerEvent) {
  if @sweep == :held and @latest_press?.is_under(event) == false { @sweep = :moving }
  if @sweep == :moving and not selection.is_cursor(row, column) {
    requests.extend_selection(row, column)
  }
}

// Opens the cell that the first of its two presses was in.
pub fn double_click(event: PointerEvent) {
  if typing.entry is not none { return }
  if @earlier_press is some(first) and first.is_under(event) {
    selection.go_to(first.row, first.column, extend: event.shift)
  }

  typing.begin()
}
