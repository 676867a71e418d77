// The entry, which is a current that's being typed into the table. It ends by being kept, which
// saves it, or dropped. One that isn't a current can't be kept, and is otherwise held open. Only
// the functions that have `drop` in their names can lose what was typed.
import ../rules/grid { Range }
import ../rules/input { Refusal }
import ../rules/project { Layer }
import ./changes
import ./news
import ./selection

// An entry remembers its table and its cells, so that it can't land in any others.
// `is_touched` is false until something is typed, so that opening a cell can't fill a range.
pub data Entry { layer: Layer, range: Range, text: Text, is_touched: Bool }

pub var entry: Entry? = none

// Begins with what was typed, or else with what's in the cursor's cell.
pub fn begin(typed: Str? = none) {
  text = Text(typed else selection.texts.rows[selection.cursor.line][selection.cursor.column])
  Window.focus("entry")
  Window.place_caret("entry", text)
  @entry = Entry {
    layer: selection.layer,
    range: selection.range,
    text,
    is_touched: typed is not none,
  }
}

pub fn set_text(text: Str) {
  if edit @entry is some(entry) { (entry.text, entry.is_touched) = (text, true) }
}

// Returns false if the entry isn't a current. It then stays open to be corrected, with its refusal
// in sight, and the caller has to stop.
pub fn keep_or_hold() -> ignorable Bool {
  claim if result { @entry is none }

  if try_to_keep() { return true }
  Window.focus("entry")
  Window.scroll_into_view("news")
  Window.scroll_into_view("entry")
  false
}

// A press that takes the focus from the entry leaves it open until the click is over. Keeping it
// any sooner could change the verdict, and move what was pressed from under the pointer.
pub action keep_or_hold_after_click() {
  restart if running

  if @entry is none { return }
  await Window.wait_for(["mouseup", "blur"])
  await sleep(0ms)  // The click comes straight after the mouseup.
  if not Window.find("#entry", "id").any(((_, has_focus)) => has_focus) { keep_or_hold() }
}

pub fn keep_or_hold_on_blur() {
  if not keep_or_hold_after_click.running { keep_or_hold() }
}

pub fn keep_or_drop() {
  if not try_to_keep() { drop() }
}

pub fn drop() { @entry = none }

// Returns false, and says why, if the entry isn't a current.
fn try_to_keep() -> Bool {
  if @entry is some(entry) and entry.is_touched {
    if entry.layer != selection.layer { panic("an entry ends before the other table is shown") }
    changes.fill(entry.layer, entry.range, entry.text) catch Refusal(refusal) {
      news.warn(refusal.reason)
      return false
    }
  }

  @entry = none
  true
}
