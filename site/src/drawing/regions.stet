// Outlines the parts of the plane where the limit is above or below some share of the ceiling.
import ../rules/check { Check }
import ../rules/findings { tile_corners }
import ./scale { Scale, polygon }

// A boundary curves inside a tile, so it's followed in pieces of about this size.
const piece_size = 6.0

pub type Region = tested | above(share: F64) | below(share: F64)

// This is positive inside the region.
pub fn Region.depth(self, limit: F64, ceiling: F64) -> F64 {
  match self {
    :tested => 1.0
    :above(share) => limit - share * ceiling
    :below(share) => share * ceiling - limit
  }
}

// `depths` are those of its corners, clockwise from the top left.
data Tile { left: F64, right: F64, top: F64, bottom: F64, depths: List<F64> }

pub data Vertex { x: F64, y: F64, depth: F64 }

// Returns a path's commands, with charge along `x` and temperature along `y`.
pub fn outline(check: Check, region: Region, x: Scale, y: Scale) -> Text {
  var path = ""
  for row in 1..check.temperatures.size {
    for column in 1..check.charges.size {
      corners = tile_corners(check, row, column) else continue
      path.add(
        Tile {
          left: x.at(check.charges[column - 1]),
          right: x.at(check.charges[column]),
          top: y.at(check.temperatures[row - 1]),
          bottom: y.at(check.temperatures[row]),
          depths: corners.map(
            ((limit, ceiling)) => region.depth(limit.approximate(), ceiling.approximate())
          ),
        }.outline()
      )
    }
  }

  path
}

fn Tile.outline(self) -> Text {
  if @depths.all(depth => depth <= 0.0) { return "" }
  if @depths.all(depth => depth > 0.0) { return @piece(0, 1, 0, 1) }
  (across, down) = (count_pieces(@right - @left), count_pieces(@bottom - @top))
  var path = ""
  for row in 0..down {
    for column in 0..across { path.add(@piece(column, across, row, down)) }
  }

  path
}

fn count_pieces(length: F64) -> Int { (length / piece_size).ceil().to_int_clamped(1, 100) }

fn Tile.piece(self, column: Int, across: Int, row: Int, down: Int) -> Text {
  corners = [(column, row), (column + 1, row), (column + 1, row + 1), (column, row + 1)]
  polygon(inside(corners.map(((x, y)) => @vertex(F64(x) / F64(across), F64(y) / F64(down)))))
}

// `across` and `down` go from 0 to 1.
fn Tile.vertex(self, across: F64, down: F64) -> Vertex {
  Vertex {
    x: mix(@left, @right, across),
    y: mix(@top, @bottom, down),
    depth: mix(mix(@depths[0], @depths[1], across), mix(@depths[3], @depths[2], across), down),
  }
}

// The part of a polygon where the depth is positive.
pub fn inside(corners: [Vertex]) -> List<(F64, F64)> {
  var points = List<(F64, F64)>()
  for index, corner in corners {
    next = corners[(index + 1) % corners.size]
    if corner.depth > 0.0 { points.push((corner.x, corner.y)) }
    if (corner.depth > 0.0) != (next.depth > 0.0) {
      share = corner.depth / (corner.depth - next.depth)
      points.push((mix(corner.x, next.x, share), mix(corner.y, next.y, share)))
    }
  }

  points
}

fn mix(from: F64, to: F64, share: F64) -> F64 { from * (1.0 - share) + to * share }
