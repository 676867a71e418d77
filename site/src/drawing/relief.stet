// The limits as a solid surface in three dimensions, under the ceiling as a net.
import ../rules/check { Check, Reading }
import ../rules/grid { Side, Spot }
import ../rules/project { Project }
import ./regions { Region, Vertex, inside }
import ./scale { Scale, line, polygon }

// The floor is a square this many units from its middle to a side, seen from a fixed height.
const reach = 158.0
const foreshortening = 0.36
const tallest = 158.0
const middle = (260.0, 240.0)

// `x` and `y` put charge and temperature on the floor, which is turned by `angle` radians.
pub type Camera { x: Scale, y: Scale, z: Scale, angle: F64 }

pub fn Camera.new(check: Check, degrees: Int) -> Camera {
  Camera {
    x: scale.across(check.charges, -reach, reach),
    y: scale.across(check.temperatures, reach, -reach),
    z: scale.across([0, max(check.highest(), 1)], 0.0, tallest),
    angle: F64(degrees).to_radians(),
  }
}

pub fn Camera.place(self, spot: Spot, current: F64) -> (F64, F64) {
  (x, y) = (@x.at(spot.charge), @y.at(spot.temperature))
  (across, near) = (x * @angle.cos() - y * @angle.sin(), x * @angle.sin() + y * @angle.cos())
  (middle.0 + across, middle.1 + near * foreshortening - @z.place(current))
}

// The commands of the paths for one tile. `height` is a percentage of the tallest.
pub data Facet { surface: Text, height: Int, is_tested: Bool, unused: Text, over: Text, net: Text }

// The farthest come first, so that nearer ones are painted over them.
pub fn facets(project: Project, check: Check, camera: Camera) -> List<Facet> {
  var tiles = List<List<Reading>>()
  for row in in_order(check.temperatures.size, camera.angle.cos() < 0.0) {
    for column in in_order(check.charges.size, camera.angle.sin() > 0.0) {
      tiles.push(check.tile(row, column))
    }
  }

  tiles.map(corners => facet(project, camera, corners))
}

fn in_order(points: Size, is_rising: Bool) -> List<Size> {
  List.filled_by(points - 1, index => Size(if is_rising { index + 1 } else { points - 1 - index }))
}

fn facet(project: Project, camera: Camera, corners: [Reading]) -> Facet {
  is_tested = corners.all(corner => corner.allowed.is_tested)
  unused_share = F64(100 - project.slack) / 100.0
  mean = corners.sum(corner => corner.limit.approximate()) / 4.0
  Facet {
    surface: polygon(corners.map(corner => camera.place(corner.spot, corner.limit.approximate()))),
    height: (100.0 * camera.z.place(mean) / tallest).to_int_clamped(0, 100),
    is_tested,
    unused: patch(camera, corners, :below(unused_share)),
    over: patch(camera, corners, :over),
    net: net(project, camera, corners),
  }
}

// The part of a tile that's in a region, with its boundary drawn straight.
fn patch(camera: Camera, corners: [Reading], region: Region) -> Text {
  depths = region.depths(corners) else return ""
  polygon(inside(List.filled_by(corners.size, index => {
    (x, y) = camera.place(corners[index].spot, corners[index].limit.approximate())
    Vertex { x, y, depth: depths[index] }
  })))
}

// The tile's sides that lie along the ceiling's own rows and columns.
fn net(project: Project, camera: Camera, corners: [Reading]) -> Text {
  var path = ""
  for index, from in corners {
    to = corners[(index + 1) % 4]
    side: Side = if index % 2 == 0 { :temperature } else { :charge }
    if not project.ceiling.axis(side).points.has(from.spot.on(side)) { continue }
    (some(start), some(end)) = (from.ceiling, to.ceiling) else continue
    path.add(line([
      camera.place(from.spot, start.approximate()),
      camera.place(to.spot, end.approximate()),
    ]))
  }

  path
}
