// Outlines the parts of the plane where the limit is above or below some share of what's allowed.
import ../rules/check { Check, Reading }
import ../rules/envelope { Envelope }
import ../rules/surface { Limits }
import ./pieces { flat_pieces, mix }
import ./scale { Scale, polygon }

// A boundary curves inside a tile, so it's followed in pieces of about this size.
const piece_size = 6.0

pub type Region = tested | over | above(share: F64) | below(share: F64)

// These are positive inside the region. It's none if the tile can't be in it, as one that's partly
// untested can only be over.
pub fn Region.depths(self, corners: [Reading]) -> List<F64>? {
  var depths = List<F64>()
  for corner in corners {
    if self != :over and not corner.allowed.is_tested { return none }
    (limit, allowed) = (corner.limit.approximate(), (try corner.allowed.current).approximate())
    depths.push(match self {
      :tested => 1.0
      :over => limit - allowed
      :above(share) => limit - share * allowed
      :below(share) => share * allowed - limit
    })
  }

  depths
}

// `depths` are those of its corners, clockwise from the top left.
data Tile { left: F64, right: F64, top: F64, bottom: F64, depths: List<F64> }

pub data Vertex { x: F64, y: F64, depth: F64 }

// The corners of the check's tiles, which are cut up wherever the allowed current bends in them.
pub fn tiles_of(
  limits: Limits,
  envelope: Envelope,
  check: Check,
  x: Scale,
  y: Scale,
) -> List<List<Reading>> {
  finest = (y.tenths_in(piece_size), x.tenths_in(piece_size))
  var tiles = List<List<Reading>>()
  for row in 1..check.temperatures.size {
    for column in 1..check.charges.size {
      tiles.append(flat_pieces(limits, envelope, check.tile(row, column), finest))
    }
  }

  tiles
}

// Returns a path's commands, with charge along `x` and temperature along `y`.
pub fn outline(tiles: [List<Reading>], region: Region, x: Scale, y: Scale) -> Text {
  var path = ""
  for corners in tiles {
    depths = region.depths(corners) else continue
    (from, to) = (corners[0].spot, corners[2].spot)
    path.add(
      Tile {
        left: x.at(from.charge),
        right: x.at(to.charge),
        top: y.at(from.temperature),
        bottom: y.at(to.temperature),
        depths,
      }.outline()
    )
  }

  path
}

fn Tile.outline(self) -> Text {
  if @depths.all(depth => depth <= 0.0) { return "" }
  if @depths.all(depth => depth > 0.0) { return @piece(0, 1, 0, 1) }
  (across, down) = (count_pieces(@right - @left), count_pieces(@bottom - @top))
  var path = ""
  for row in 0..down {
    for column in 0..across { path.add(@piece(column, across, row, down)) }
  }

  path
}

fn count_pieces(length: F64) -> Int { (length / piece_size).ceil().to_int_clamped(1, 100) }

fn Tile.piece(self, column: Int, across: Int, row: Int, down: Int) -> Text {
  corners = [(column, row), (column + 1, row), (column + 1, row + 1), (column, row + 1)]
  polygon(inside(corners.map(((x, y)) => @vertex(F64(x) / F64(across), F64(y) / F64(down)))))
}

// `across` and `down` go from 0 to 1.
fn Tile.vertex(self, across: F64, down: F64) -> Vertex {
  Vertex {
    x: mix(@left, @right, across),
    y: mix(@top, @bottom, down),
    depth: mix(mix(@depths[0], @depths[1], across), mix(@depths[3], @depths[2], across), down),
  }
}

// The part of a polygon where the depth is positive.
pub fn inside(corners: [Vertex]) -> List<(F64, F64)> {
  var points = List<(F64, F64)>()
  for index, corner in corners {
    next = corners[(index + 1) % corners.size]
    if corner.depth > 0.0 { points.push((corner.x, corner.y)) }
    if (corner.depth > 0.0) != (next.depth > 0.0) {
      share = corner.depth / (corner.depth - next.depth)
      points.push((mix(corner.x, next.x, share), mix(corner.y, next.y, share)))
    }
  }

  points
}
