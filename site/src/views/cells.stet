// The table of currents.
import ../rules/check { reading_at }
import ../rules/findings { kind_of }
import ../rules/grid { Side }
import ../rules/marks { Mark, marks_of }
import ../rules/tenths
import ../state/document
import ./words

live limits = document.current.limits
live marks = marks_of(document.check, @limits.temperatures, @limits.charges)
live highest = @limits.rows.flat_map(cells => cells.map(cell => Int(cell.current))).max() else 0

pub view CellTable() {
  <div class="cells">
    <table aria-label="Limit map">
      <thead>
        <tr>
          <td class="corner">"Amps"</td>
          for charge in @limits.charges.points { <th scope="col">{Side.charge.show(charge)}</th> }
        </tr>
      </thead>
      <tbody>
        for row, temperature in @limits.temperatures.points key row {
          <tr>
            <th scope="row">{Side.temperature.show(temperature)}</th>
            for column in 0..@limits.charges.size() { <TableCell row={row} column={column}/> }
          </tr>
        }
      </tbody>
    </table>
  </div>
}

view TableCell(row: Size, column: Size) {
  live reading = reading_at(@limits, document.current.ceiling, @limits.spot(row, column))
  live current = @limits.rows[row][column].current

  <td
    id="cell-{row}-{column}"
    data-kind={kind_of(@reading, document.current.slack)}
    style.--heat={@current * 100 / max(@highest, 1)}
  >
    <span class="current">{tenths.fixed(@current)}</span>
    <small>
      if @reading.ceiling is some(ceiling) {
        "of {tenths.fixed(ceiling.rounded_down())}"
      } else {
        "untested"
      }
    </small>
    for mark in @marks if mark.row == row and mark.column == column key (mark.down, mark.across) {
      <GapMark mark={mark}/>
    }
  </td>
}

view GapMark(mark: Mark) {
  live label = "{mark.reading.spot.show()}: {words.standing(mark.reading)}"

  <span
    class="mark"
    role="img"
    aria-label={@label}
    data-tip={@label}
    data-verdict={mark.reading.verdict()}
    style.top="{50 + 50 * mark.down}%"
    style.left="{50 + 50 * mark.across}%"
  ></span>
}
