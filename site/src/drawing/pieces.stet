// The allowed current is the lowest of several surfaces, so it can have a ridge inside a tile. No
// overshoot hides there, but a drawing has to follow it.
import ../rules/axis { Point }
import ../rules/check { Reading, reading_at }
import ../rules/envelope { Envelope }
import ../rules/grid { Spot }
import ../rules/surface { Limits }

// A ridge that's lower than this, in tenths of an amp, is drawn as flat.
const unseen = 0.01

// Halves a tile until each piece is flat, or no taller and wider than `finest`. A tile or a piece
// is the readings at its corners, clockwise from the top left.
pub fn flat_pieces(
  limits: Limits,
  envelope: Envelope,
  take corners: List<Reading>,
  finest: (Int, Int),
) -> List<List<Reading>> {
  (from, to) = (corners[0].spot, corners[2].spot)
  temperatures = halved(from.temperature, to.temperature, finest.0)
  charges = halved(from.charge, to.charge, finest.1)
  if (temperatures.size == 2 and charges.size == 2) or is_flat(envelope, corners) {
    return [corners]
  }

  rows = temperatures.map(temperature => {
    charges.map(charge => reading_at(limits, envelope, Spot { temperature, charge }))
  })

  var pieces = List<List<Reading>>()
  for row in 1..temperatures.size {
    for column in 1..charges.size {
      (above, own) = (rows[row - 1], rows[row])
      part: List<Reading> = [above[column - 1], above[column], own[column], own[column - 1]]
      pieces.append(flat_pieces(limits, envelope, part, finest))
    }
  }

  pieces
}

fn halved(from: Point, to: Point, finest: Int) -> List<Point> {
  if to - from > finest { [from, (from + to) / 2, to] } else { [from, to] }
}

// A ridge anywhere in a tile lifts its middle above the blend of its corners. One with a corner
// that has no allowed current has none inside, and so nothing to follow.
fn is_flat(envelope: Envelope, corners: [Reading]) -> Bool {
  if envelope.allowances.are_zero() { return true }
  [top_left, top_right, bottom_right, bottom_left] =
    corners.filter_map(corner => corner.allowed.current?.approximate()) else return true
  (from, to) = (corners[0].spot, corners[2].spot)
  (temperature, down) = middle(from.temperature, to.temperature)
  (charge, across) = middle(from.charge, to.charge)
  allowed = envelope.allowed_at(Spot { temperature, charge }).current else return false
  blend = mix(mix(top_left, top_right, across), mix(bottom_left, bottom_right, across), down)
  allowed.approximate() - blend < unseen
}

// The point that's nearest to halfway, and how far along it is from 0 to 1.
fn middle(from: Point, to: Point) -> (Point, F64) {
  point = (from + to) / 2
  (point, if from == to { 0.0 } else { F64(point - from) / F64(to - from) })
}

pub fn mix(from: F64, to: F64, share: F64) -> F64 { from * (1.0 - share) + to * share }
