// The current that's allowed at a reading, once the errors and the margin are taken into account.
import ./allowances { Allowances, Margin }
import ./axis { Point }
import ./grid { Spot }
import ./sensor { stops_near }
import ./surface { Ceiling, Current, Exact, ceiling_at }

// A ceiling with its allowances. `reduced` has the margin taken off each cell.
pub type Envelope {
  pub readonly measured: Ceiling,
  pub readonly reduced: Ceiling,
  pub readonly allowances: Allowances,
}
  claim is_reduced(@measured, @reduced, @allowances.margin)

// A blank cell stays blank, and any other has the highest current that leaves the margin spare.
pub spec fn is_reduced(measured: Ceiling, reduced: Ceiling, margin: Margin) -> Bool {
  reduced.temperatures == measured.temperatures
    and reduced.charges == measured.charges
    and every row, cells in measured.rows {
      every column, cell in cells {
        if cell is some(current) {
          reduced.rows[row][column] is some(left)
            and left * 1000 <= current * (1000 - margin) < (left + 1) * 1000
        } else {
          reduced.rows[row][column] is none
        }
      }
    }
}

pub fn Envelope.new(ceiling: Ceiling, allowances: Allowances) -> Envelope {
  claim result.measured == ceiling and result.allowances == allowances

  reduced = grid.build(ceiling.temperatures, ceiling.charges, (row, column) => {
    ceiling.rows[row][column].map(current => Current(current * (1000 - allowances.margin) / 1000))
  })

  Envelope { measured: ceiling, reduced, allowances }
}

// What some spots allow. `current` is the lowest reduced ceiling of those that are tested, and
// `is_tested` says that all of them are.
pub data Allowed { current: Exact?, is_tested: Bool }

pub fn Envelope.allowed_at(self, reading: Spot) -> Allowed {
  temperatures = stops_near(@reduced.temperatures, @allowances.temperature, reading.temperature)
  lowest(temperatures, temperature => @allowed_along(temperature, reading.charge))
}

// The same, if the temperature were known exactly.
fn Envelope.allowed_along(self, temperature: Point, reading: Point) -> Allowed {
  lowest(stops_near(@reduced.charges, @allowances.charge, reading), charge => {
    current = ceiling_at(@reduced, Spot { temperature, charge })
    Allowed { current, is_tested: current is not none }
  })
}

fn lowest(stops: [Point], allowed_by: fn(Point) -> Allowed) -> Allowed {
  var least = Allowed { current: none, is_tested: true }
  for stop in stops {
    next = allowed_by(stop)
    if not next.is_tested { least.is_tested = false }
    current = next.current else continue
    if least.current?.exceeds(current) else true { least.current = current }
  }

  least
}
