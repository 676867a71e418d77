// A current that's being typed into the table.
import ../rules/entry { Refusal }
import ../rules/grid { Range }
import ../rules/project { Layer }
import ./changes
import ./news
import ./selection

// An entry remembers its table and its cells, so that it can't land in any others.
// `is_touched` is false until something is typed, so that opening a cell can't fill a range.
pub data Entry { layer: Layer, range: Range, text: Text, is_touched: Bool }

pub var entry: Entry? = none

// A press outside the entry leaves it open until the click. Keeping it any sooner could change the
// verdict, and move what was pressed from under the pointer.
pub var is_awaiting_click = false

pub fn press(is_outside: Bool) { @is_awaiting_click = is_outside and @entry is not none }

// Begins with what was typed, or else with what's in the cursor's cell.
pub fn begin(typed: Str? = none) {
  text = Text(typed else selection.texts.rows[selection.cursor.line][selection.cursor.column])
  Window.focus("entry")
  Window.place_caret("entry", text)
  @is_awaiting_click = false
  @entry = Entry {
    layer: selection.layer,
    range: selection.range,
    text,
    is_touched: typed is not none,
  }
}

pub fn set_text(text: Str) {
  if edit @entry is some(entry) { (entry.text, entry.is_touched) = (text, true) }
}

pub fn cancel() { @entry = none }

// Returns false, and leaves the entry open to be corrected, if it isn't a current.
pub fn keep() -> Bool {
  @is_awaiting_click = false
  if @entry is some(entry) and entry.is_touched {
    if entry.layer != selection.layer { panic("an entry ends before the other table is shown") }
    changes.fill(entry.layer, entry.range, entry.text) catch Refusal(refusal) {
      news.warn(refusal.reason)
      return false
    }
  }

  @entry = none
  true
}

// Ends the entry because the person has gone on to something else.
pub fn leave() {
  if not keep() { cancel() }
}
