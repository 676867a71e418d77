// The whole surface from above, to scale, colored by how near the limit is to the allowed current.
import ../drawing/regions { Region, outline, tiles_of }
import ../drawing/scale { Scale }
import ../rules/grid { Spot }
import ../state/analysis
import ../state/document
import ../state/probe
import ../state/requests
import ../state/selection
import ./margin_axes { CeilingLabels, Handles }
import ./margin_frame { bottom, height, left, right, top, width }
import ./shapes { Diamond }

// A limit is drawn as close to the allowed current once it's above this share of it.
const close_share = 0.95

live limits = document.current.limits
live ceiling = document.current.ceiling
live x = margin_frame.x
live y = margin_frame.y
live tiles = tiles_of(@limits, analysis.envelope, analysis.check, @x, @y)

pub view MarginMap() {
  <svg
    id="margins"
    viewBox="0 0 {width} {height}"
    role="img"
    aria-label="The limit compared with the ceiling, by temperature and charge"
  >
    <Regions/>
    <GridLines/>
    <Overshoots/>
    <Selected/>
    <Crosshair/>
    <PointerTarget/>
    <CeilingLabels/>
    <Handles side={:charge} scale={@x}/>
    <Handles side={:temperature} scale={@y}/>
  </svg>
}

view Regions() {
  live unused_share = F64(100 - document.current.slack) / 100.0

  <rect x={left} y={top} width={right - left} height={bottom - top} fill="url(#hatching)"/>
  <Area region={:tested} class="under"/>
  <Area region={:above(close_share)} class="close"/>
  <Area region={:below(@unused_share)} class="unused"/>
  <Area region={:over} class="over"/>
}

view Area(region: Region, ...path) {<path d={outline(@tiles, region, @x, @y)} .../>}

view GridLines() {
  <path
    class="ceiling-lines"
    d={lines(@ceiling.temperatures.points, @ceiling.charges.points, @x, @y)}
  />
  <path class="limit-lines" d={lines(@limits.temperatures.points, @limits.charges.points, @x, @y)}/>
}

fn lines(temperatures: [Int], charges: [Int], across: Scale, down: Scale) -> Text {
  rows = temperatures.map(point => scale.line([(left, down.at(point)), (right, down.at(point))]))
  columns = charges.map(point => scale.line([(across.at(point), top), (across.at(point), bottom)]))
  (rows + columns).join("")
}

// An overshoot can be too thin to see as an area, so its crossings are marked too.
view Overshoots() {
  for reading in analysis.check.overshoots() key (reading.spot.temperature, reading.spot.charge) {
    <Diamond x={@x.at(reading.spot.charge)} y={@y.at(reading.spot.temperature)}/>
  }
}

view Selected() {
  from = selection.texts.spot(selection.range.top, selection.range.left)
  to = selection.texts.spot(selection.range.bottom, selection.range.right)

  <rect
    class="selected"
    x={@x.at(from.charge) - 4.0}
    y={@y.at(from.temperature) - 4.0}
    width={@x.at(to.charge) - @x.at(from.charge) + 8.0}
    height={@y.at(to.temperature) - @y.at(from.temperature) + 8.0}
    rx="4"
  />
}

view Crosshair() {
  <path class="crosshair" d={lines([probe.spot.temperature], [probe.spot.charge], @x, @y)}/>
}

// With the keys, ProbeDialog does what this does.
view PointerTarget() {
  fn spot_at(event: PointerEvent) -> Spot {
    zoom = (right - left) / event.width
    Spot {
      temperature: @y.value_at(top + event.y * zoom),
      charge: @x.value_at(left + event.x * zoom),
    }
  }

  <rect
    class="target"
    role="presentation"
    x={left}
    y={top}
    width={right - left}
    height={bottom - top}
    on.pointermove={if not event.touch { probe.hover(spot_at(event)) }}
    on.pointerleave={probe.hover(none)}
    on.click={requests.pin(spot_at(event))}
  />
}
