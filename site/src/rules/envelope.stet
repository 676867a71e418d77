// The current that's allowed at a reading, once the errors and the margin are taken into account.
import ./allowances { Allowances, Margin }
import ./axis { Point, max_points }
import ./grid { Spot }
import ./lemmas/tiles { no_dip_inside_tile, spot_at, tested_with_corners }
import ./sensor { are_bends, bends_of, between_stops, may_read, stops_near }
import ./surface { Ceiling, Current, Exact, ceiling_at, is_outside }

part lemmas/envelope

// A ceiling with its allowances. `reduced` has the margin taken off each cell. `temperatures` and
// `charges` are the readings at which a map has to be checked, besides its own points.
pub type Envelope {
  pub readonly measured: Ceiling,
  pub readonly reduced: Ceiling,
  pub readonly allowances: Allowances,
  pub readonly temperatures: List<Point>,
  pub readonly charges: List<Point>,
}
  claim is_reduced(@measured, @reduced, @allowances.margin)
  claim are_bends(@temperatures, @measured.temperatures, @allowances.temperature)
  claim are_bends(@charges, @measured.charges, @allowances.charge)
  claim @temperatures.size <= 3 * max_points and @charges.size <= 3 * max_points

// A blank cell stays blank, and any other has the highest current that leaves the margin spare.
pub spec fn is_reduced(measured: Ceiling, reduced: Ceiling, margin: Margin) -> Bool {
  reduced.temperatures == measured.temperatures
    and reduced.charges == measured.charges
    and every row, cells in measured.rows {
      every column, cell in cells {
        if cell is some(current) {
          reduced.rows[row][column] is some(left)
            and left * 1000 <= current * (1000 - margin) < (left + 1) * 1000
        } else {
          reduced.rows[row][column] is none
        }
      }
    }
}

pub fn Envelope.new(ceiling: Ceiling, allowances: Allowances) -> Envelope {
  claim result.measured == ceiling and result.allowances == allowances

  reduced = grid.build(ceiling.temperatures, ceiling.charges, (row, column) => {
    ceiling.rows[row][column].map(current => Current(current * (1000 - allowances.margin) / 1000))
  })

  Envelope {
    measured: ceiling,
    reduced,
    allowances,
    temperatures: bends_of(ceiling.temperatures, allowances.temperature),
    charges: bends_of(ceiling.charges, allowances.charge),
  }
}

// What some spots allow. `current` is the lowest reduced ceiling of those that are tested, and
// `is_tested` says that all of them are.
pub data Allowed { current: Exact?, is_tested: Bool }

// It allows no more than `other` does, and isn't tested unless that is.
pub spec fn Allowed.heeds(self, other: Allowed) -> Bool {
  (other.is_tested or not @is_tested)
    and if other.current is some(most) { @current is some(own) and not own.exceeds(most) }
}

// At this reading, the battery may truly be at that spot.
pub spec fn Envelope.may_be_at(self, reading: Spot, truth: Spot) -> Bool {
  may_read(@measured.temperatures, @allowances.temperature, reading.temperature, truth.temperature)
    and may_read(@measured.charges, @allowances.charge, reading.charge, truth.charge)
}

pub spec fn Envelope.has_stop_with(self, reading: Spot, current: Exact?) -> Bool {
  any temperature in @temperatures_near(reading.temperature) {
    any charge in @charges_near(reading.charge) {
      ceiling_at(@reduced, Spot { temperature, charge }) == current
    }
  }
}

pub fn Envelope.allowed_at(self, reading: Spot) -> Allowed {
  claim every temperature in @temperatures_near(reading.temperature) {
    every charge in @charges_near(reading.charge) {
      result.heeds(@allowed_by(Spot { temperature, charge }))
    }
  }

  claim result.current is none or @has_stop_with(reading, result.current)
  claim if result.is_tested { result.current is not none } else { @has_stop_with(reading, none) }
  claim if is_outside(@measured, reading) { result.current is none and not result.is_tested }

  lowest(@temperatures_near(reading.temperature).map(stop => @allowed_along(stop, reading.charge)))
}

// The same, if the temperature were known exactly.
fn Envelope.allowed_along(self, temperature: Point, reading: Point) -> Allowed {
  lowest(@charges_near(reading).map(charge => @allowed_by(Spot { temperature, charge })))
}

// The same, if the charge level were too.
pub fn Envelope.allowed_by(self, truth: Spot) -> Allowed {
  current = ceiling_at(@reduced, truth)
  Allowed { current, is_tested: current is not none }
}

pub fn Envelope.temperatures_near(self, reading: Point) -> List<Point> {
  stops_near(@reduced.temperatures, @allowances.temperature, reading)
}

pub fn Envelope.charges_near(self, reading: Point) -> List<Point> {
  stops_near(@reduced.charges, @allowances.charge, reading)
}

fn lowest(parts: [Allowed]) -> Allowed {
  claim every part in parts { result.heeds(part) }
  claim result.current is none or any part in parts { part.current == result.current }
  claim result.is_tested or any part in parts { not part.is_tested }

  var least: Exact? = none, is_tested = true
  for part in parts {
    if not part.is_tested { is_tested = false }
    current = part.current else continue
    if least?.exceeds(current) else true { least = current }
  }

  Allowed { current: least, is_tested }
}
