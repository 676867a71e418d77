// Which table is showing, and which of its cells are selected. Neither may change while an entry
// is open, so a handler comes here by way of requests.stet, keys.stet or gestures.stet.
import extra/data_table/cells { Block, Cell, Move }
import ../rules/grid { Range, Spot }
import ../rules/project { Layer }
import ./analysis
import ./document
import ./dragging

const page_rows = 5

pub var layer = Layer.limits

// The selection runs from where it began to the cursor. Undo may shrink the table under them, so
// everything else reads them through `within`.
var start = Cell { line: 0, column: 0 }
var end = Cell { line: 0, column: 0 }

// A spot between the selected cells, such as the worst of an overshoot. It lasts until they change.
var pinned: Spot? = none

pub live texts = document.current.texts(@layer)
live last = Cell { line: @texts.whole().bottom, column: @texts.whole().right }
pub live cursor = within(@end, @last)
pub live range = range_between(within(@start, @last), @cursor)
pub live size = @range.height() * @range.width()

pub live spot = if @pinned is some(spot) and analysis.check.covers(spot) {
  spot
} else {
  @texts.spot(@cursor.line, @cursor.column)
}

pub fn is_cursor(row: Size, column: Size) -> Bool { @cursor == Cell { line: row, column } }

fn within(cell: Cell, corner: Cell) -> Cell {
  Cell { line: min(cell.line, corner.line), column: min(cell.column, corner.column) }
}

fn range_between(one: Cell, other: Cell) -> Range {
  block = Block.between(one, other)
  Range { top: block.top, bottom: block.bottom, left: block.left, right: block.right }
}

pub fn show(next: Layer) {
  if next != @layer { start_in(next) }
}

// Goes to a table's first cell. A drag belongs to the table that was showing.
pub fn start_in(next: Layer) {
  dragging.cancel()
  @layer = next
  go_to(0, 0)
  Window.scroll("cells", 0, 0)
}

pub fn go_to(row: Size, column: Size, extend: Bool = false) {
  @pinned = none
  @end = Cell { line: row, column }
  if not extend { @start = @end }
}

pub fn move(step: Move, extend: Bool = false) {
  next = @cursor.after(step, @last, page_rows)
  go_to(next.line, next.column, extend: extend)
  scroll_to_cursor()
}

fn scroll_to_cursor() {
  Window.scroll_into_view("cell-{@cursor.line}-{@cursor.column}")
}

// The cursor goes to the top left corner.
pub fn select(cells: Range) {
  go_to(cells.bottom, cells.right)
  go_to(cells.top, cells.left, extend: true)
}

// Selects every cell that has a share in the box between two spots.
pub fn surround(from: Spot, to: Spot, pin: Spot) {
  select(@texts.around(from, to))
  @pinned = pin
  scroll_to_cursor()
}

pub fn focus_table() { Window.focus("table") }
