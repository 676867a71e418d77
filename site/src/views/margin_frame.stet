// Where things go in the margin map.
import ../drawing/scale { Scale }
import ../state/analysis
import ../state/dragging

pub const width = 520.0
pub const height = 340.0
pub const left = 62.0
pub const right = 482.0
pub const top = 34.0
pub const bottom = 316.0

live extent = dragging.drag?.extent else (analysis.check.first_spot(), analysis.check.last_spot())

pub live x = Scale { from: @extent.0.charge, to: @extent.1.charge, start: left, end: right }

pub live y = Scale {
  from: @extent.0.temperature,
  to: @extent.1.temperature,
  start: top,
  end: bottom,
}
