// The table of currents, which shows either the limits or the ceiling.
import icons { Icon }
import ../rules/check { Reading, reading_at }
import ../rules/findings { kind_of }
import ../rules/grid { Side }
import ../rules/marks { Mark, marks_of }
import ../rules/project { Layer }
import ../rules/tenths
import ../state/analysis
import ../state/document
import ../state/gestures
import ../state/keys
import ../state/requests
import ../state/selection
import ../state/typing
import ./words

live marks = marks_of(analysis.check, selection.texts.temperatures, selection.texts.charges)

// Both tables are shaded on one scale.
live highest = analysis.check.highest()

pub view CellTable() {
  <div id="cells" class="cells">
    <table
      id="table"
      role="grid"
      tabindex="0"
      autofocus
      aria-label={selection.layer.label}
      aria-multiselectable="true"
      aria-activedescendant="cell-{selection.cursor.line}-{selection.cursor.column}"
      on.keydown={if event.target_is_self { keys.press_in_table(event) }}
    >
      <thead>
        <tr>
          <td class="corner">"Amps"</td>
          for column in 0..selection.texts.charges.size() {
            <Heading side={:charge} index={column}/>
          }
        </tr>
      </thead>
      <tbody>
        for row, texts in selection.texts.rows key row {
          <tr>
            <Heading side={:temperature} index={row}/>
            for column, text in texts key column {
              <TableCell row={row} column={column} text={text}/>
            }
          </tr>
        }
      </tbody>
    </table>
  </div>
}

view Heading(side: Side, index: Size) {
  point = selection.texts.axis(side).points.get(index) else return

  <th
    scope={if side == :temperature { "row" } else { "col" }}
    class.active={selection.range.spans(side, index)}
  >
    <button
      class="plain"
      tabindex="-1"
      data-tip="Move, add or remove a {side.line}"
      on.click={requests.edit_point(side, index)}
    >
      {side.show(point)}
    </button>
  </th>
}

view TableCell(row: Size, column: Size, text: Str) {
  live reading =
    reading_at(document.current.limits, analysis.envelope, selection.texts.spot(row, column))
  live kind = kind_of(@reading, document.current.slack)
  live is_cursor = selection.is_cursor(row, column)
  live is_selected = selection.range.has(row, column)
  live is_locked =
    selection.layer == :limits and document.current.limits.rows[row][column].is_locked

  // With on.pointermove in place of on.mousemove, the pressed cell would keep the pointer to
  // itself.
  <td
    id="cell-{row}-{column}"
    aria-selected={@is_selected}
    class.cursor={@is_cursor}
    class.top={@is_selected and row == selection.range.top}
    class.bottom={@is_selected and row == selection.range.bottom}
    class.left={@is_selected and column == selection.range.left}
    class.right={@is_selected and column == selection.range.right}
    data-kind={@kind}
    style.--heat={own_current(selection.layer, @reading) * 100 / max(@highest, 1)}
    on.pointerdown={gestures.press(row, column, event)}
    on.pointerenter={gestures.move_over(row, column, event)}
    on.mousemove={gestures.move_over(row, column, event)}
    on.dblclick={gestures.double_click(event)}
  >
    <span class="current">
      if text.is_empty() { "–" } else { {text} }
    </span>
    <small>{comparison(selection.layer, @reading)}</small>
    if @is_locked {
      <span class="lock" role="img" aria-label="Locked"><Icon name={icons.lock}/></span>
    }
    for mark in @marks if mark.row == row and mark.column == column key (mark.down, mark.across) {
      // An untested cell is warning enough of the untested crossings beside it.
      if @kind != :untested or mark.reading.verdict() == :overshoots { <GapMark mark={mark}/> }
    }
    if @is_cursor and typing.entry is some(entry) {
      <input
        id="entry"
        aria-label="Current in amps"
        inputmode="decimal"
        autocomplete="off"
        value={entry.text}
        on.input={typing.set_text(value)}
        on.keydown={keys.press_in_entry(event)}
        on.blur={typing.keep_or_hold_on_blur()}
      />
    }
  </td>
}

fn own_current(layer: Layer, reading: Reading) -> Int {
  if layer == :limits {
    reading.limit.rounded_down()
  } else {
    reading.ceiling?.rounded_down() else 0
  }
}

// What a cell of the map is allowed, or what the map says at a cell of the ceiling.
fn comparison(layer: Layer, reading: Reading) -> Text {
  match (layer, reading.allowed.current) {
    (:limits, some(allowed)) if reading.verdict() != :untested =>
      "of {tenths.fixed(allowed.rounded_down())}"
    (:ceiling, _) if reading.ceiling is not none =>
      "map {tenths.fixed(reading.limit.rounded_down())}"
    else => "untested"
  }
}

view GapMark(mark: Mark) {
  live label = "{mark.reading.spot.show()}: {words.standing(mark.reading)}"

  <span
    class="mark"
    role="img"
    aria-label={@label}
    data-tip={@label}
    data-verdict={mark.reading.verdict()}
    style.top="{50 + 50 * mark.down}%"
    style.left="{50 + 50 * mark.across}%"
  ></span>
}
