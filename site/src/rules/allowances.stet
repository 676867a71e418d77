// How far the vehicle's readings may be from the truth, and how much of the ceiling is held back.
import json { Json }
import ./grid { Side }

// Either way, in tenths of a degree or of a point of charge.
pub type SensorError = Int where 0 <= it <= 200

// In tenths of a percent of the ceiling.
pub type Margin = Int where 0 <= it <= 500

pub data Allowances is Json {
  temperature: SensorError where it <= 100 = 0,
  charge: SensorError = 0,
  margin: Margin = 0,
}

pub fn Allowances.are_zero(self) -> Bool { self == Allowances {} }

pub fn Allowances.error(self, side: Side) -> SensorError {
  if side == :temperature { @temperature } else { @charge }
}
