// The proof that lowering cells can't raise the surface anywhere between them. No code in this file
// runs.
import ../axis { Span }
import ../check { verdict_at }
import ../envelope { Envelope }
import ../grid { Spot }
import ../surface { Limits, limit_at }

pub spec fn no_cell_rises(before: Limits, after: Limits) -> Bool {
  after.temperatures == before.temperatures
    and after.charges == before.charges
    and every row, cells in before.rows {
      every column, cell in cells { after.rows[row][column].current <= cell.current }
    }
}

pub proof fn lowering_adds_no_overshoot(
  before: Limits,
  after: Limits,
  envelope: Envelope,
  spot: Spot,
) {
  require no_cell_rises(before, after) and verdict_at(before, envelope, spot) != :overshoots
  claim verdict_at(after, envelope, spot) != :overshoots

  (rows, columns) =
    (before.temperatures.locate(spot.temperature), before.charges.locate(spot.charge))
  mul_monotonic(
    mix_of(after, rows.low, columns),
    mix_of(before, rows.low, columns),
    rows.low_weight,
  )
  mul_monotonic(
    mix_of(after, rows.high, columns),
    mix_of(before, rows.high, columns),
    rows.high_weight,
  )
  prove limit_at(after, spot).sum <= limit_at(before, spot).sum
}

spec fn mix_of(limits: Limits, row: Size, columns: Span) -> Int {
  require row < limits.rows.size and columns.low <= columns.high < limits.charges.points.size

  cells = limits.rows[row]
  columns.low_weight * cells[columns.low].current
    + columns.high_weight * cells[columns.high].current
}
