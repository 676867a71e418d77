// The whole surface from above, to scale, colored by how near the limit is to the ceiling.
import ../drawing/regions { Region, outline }
import ../drawing/scale { Scale }
import ../rules/grid { Side, Spot }
import ../rules/tenths
import ../state/document
import ../state/probe
import ../state/selection
import ./shapes { Diamond }

const width = 520.0
const height = 340.0
const left = 62.0
const right = 482.0
const top = 34.0
const bottom = 316.0

// A limit is drawn as close to the ceiling once it's above this share of it.
const close_share = 0.95

live limits = document.current.limits
live ceiling = document.current.ceiling
live x = scale.across(document.check.charges, left, right)
live y = scale.across(document.check.temperatures, top, bottom)

pub view MarginMap() {
  fn spot_at(event: PointerEvent) -> Spot {
    zoom = width / event.width
    Spot { temperature: @y.value_at(event.y * zoom), charge: @x.value_at(event.x * zoom) }
  }

  fn is_inside(event: PointerEvent) -> Bool {
    zoom = width / event.width
    left <= event.x * zoom <= right and top <= event.y * zoom <= bottom
  }

  <svg
    id="margins"
    viewBox="0 0 {width} {height}"
    role="img"
    aria-label="The limit compared with the ceiling, by temperature and charge"
    on.pointermove={probe.hover(
      if is_inside(event) and not event.touch { spot_at(event) } else { none }
    )}
    on.pointerleave={probe.hover(none)}
    on.click={if is_inside(event) { probe.pin(spot_at(event)) }}
  >
    <Regions/>
    <GridLines/>
    <Overshoots/>
    <Selected/>
    <Crosshair/>
    <Labels/>
  </svg>
}

view Regions() {
  live unused_share = F64(100 - document.current.slack) / 100.0

  <rect x={left} y={top} width={right - left} height={bottom - top} fill="url(#hatching)"/>
  <Area region={:tested} class="under"/>
  <Area region={:above(close_share)} class="close"/>
  <Area region={:below(@unused_share)} class="unused"/>
  <Area region={:above(1.0)} class="over"/>
}

view Area(region: Region, ...path) {<path d={outline(document.check, region, @x, @y)} .../>}

view GridLines() {
  <path
    class="ceiling-lines"
    d={lines(@ceiling.temperatures.points, @ceiling.charges.points, @x, @y)}
  />
  <path class="limit-lines" d={lines(@limits.temperatures.points, @limits.charges.points, @x, @y)}/>
}

fn lines(temperatures: [Int], charges: [Int], across: Scale, down: Scale) -> Text {
  rows = temperatures.map(point => scale.line([(left, down.at(point)), (right, down.at(point))]))
  columns = charges.map(point => scale.line([(across.at(point), top), (across.at(point), bottom)]))
  (rows + columns).join("")
}

// An overshoot can be too thin to see as an area, so its crossings are marked too.
view Overshoots() {
  for readings in document.check.readings key readings[0].spot.temperature {
    for reading in readings if reading.verdict() == :overshoots key reading.spot.charge {
      <Diamond x={@x.at(reading.spot.charge)} y={@y.at(reading.spot.temperature)}/>
    }
  }
}

view Selected() {
  from = selection.texts.spot(selection.range.top, selection.range.left)
  to = selection.texts.spot(selection.range.bottom, selection.range.right)

  <rect
    class="selected"
    x={@x.at(from.charge) - 4.0}
    y={@y.at(from.temperature) - 4.0}
    width={@x.at(to.charge) - @x.at(from.charge) + 8.0}
    height={@y.at(to.temperature) - @y.at(from.temperature) + 8.0}
    rx="4"
  />
}

view Crosshair() {
  <path class="crosshair" d={lines([probe.spot.temperature], [probe.spot.charge], @x, @y)}/>
}

// The map's points are along the top and the left, and the ceiling's are opposite them.
view Labels() {
  <text class="title" x="2" y="20">"Map"</text>
  for point in @x.labeled(@limits.charges.points, 30.0) {
    <text x={@x.at(point)} y={top - 14.0} text-anchor="middle">{tenths.short(point)}</text>
  }
  for point in @y.labeled(@limits.temperatures.points, 15.0) {
    <text x={left - 10.0} y={@y.at(point) + 4.0} text-anchor="end">
      {Side.temperature.show(point)}
    </text>
  }
  <g class="ceiling-labels">
    <text class="title" x="2" y={bottom + 19.0}>"Ceiling"</text>
    for point in @x.labeled(@ceiling.charges.points, 20.0) {
      <text x={@x.at(point)} y={bottom + 19.0} text-anchor="middle">{tenths.short(point)}</text>
    }
    for point in @y.labeled(@ceiling.temperatures.points, 12.0) {
      <text x={right + 7.0} y={@y.at(point) + 4.0}>"{tenths.short(point)}°"</text>
    }
    <text x={right + 14.0} y={bottom + 19.0}>"%"</text>
  </g>
}
