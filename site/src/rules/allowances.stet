// How far the vehicle's readings may be from the truth, and how much of the ceiling is held back.
import json { Json }
import ./grid { Side }

// In tenths: of a degree, of a point of charge, and of a percent of the ceiling.
pub const max_temperature_error = 100
pub const max_charge_error = 200
pub const max_margin = 500

// A reading may be this far from the truth, either way.
pub type SensorError = Int where 0 <= it <= max_charge_error
pub type Margin = Int where 0 <= it <= max_margin

pub data Allowances is Json {
  temperature: SensorError where it <= max_temperature_error = 0,
  charge: SensorError = 0,
  margin: Margin = 0,
}

pub fn Allowances.are_zero(self) -> Bool { self == Allowances {} }

pub fn Allowances.error(self, side: Side) -> SensorError {
  if side == :temperature { @temperature } else { @charge }
}

// What the page calls the current that a map has to stay under.
pub fn Allowances.bound_name(self) -> Str {
  if @are_zero() { "ceiling" } else { "allowed current" }
}
