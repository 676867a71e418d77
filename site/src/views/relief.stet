// Both surfaces in three dimensions, to turn and look at.
import ../drawing/relief { Camera }
import ../drawing/scale { line, polygon }
import ../rules/grid { Spot }
import ../rules/surface { limit_at }
import ../state/analysis
import ../state/document
import ../state/probe
import ./shapes { Diamond }

var degrees = 35
var is_turning = false

live camera = Camera(analysis.check, @degrees)

pub view Relief() {
  <svg
    id="relief"
    viewBox="0 0 520 340"
    role="img"
    aria-label="The limits as a surface, under the ceiling as a net"
    on.pointerdown={@is_turning = event.button == 0}
    on.pointermove={
      if @is_turning {
        @degrees = (@degrees - event.dx.round().to_int_clamped(-360, 360)).floor_mod(360)
      }
    }
    on.pointerup={@is_turning = false}
    on.pointercancel={@is_turning = false}
  >
    <Floor/>
    <Facets/>
    <Markers/>
  </svg>
}

pub view TurnSlider() {
  <label>
    "The net is the ceiling. Turn it"<input type="range" min="0" max="359" value={edit @degrees}/>
  </label>
}

view Floor() {
  (first, last) = (analysis.check.first_spot(), analysis.check.last_spot())
  corners = [
    first,
    Spot { ..first, charge: last.charge },
    last,
    Spot { ..last, charge: first.charge },
  ]

  <path class="floor" d={polygon(corners.map(corner => @camera.place(corner, 0.0)))}/>
  for index, corner in corners key index {
    (x, y) = @camera.place(corner, 0.0)
    limit = limit_at(document.current.limits, corner).approximate()
    <path class="post" d={line([(x, y), @camera.place(corner, limit)])}/>
    <text x={x} y={y + 14.0}>{corner.show()}</text>
  }
}

view Facets() {
  for index, facet in relief.facets(document.current, analysis.check, @camera) key index {
    <path class="facet" d={facet.surface} style.--height={facet.height}/>
    if not facet.is_tested { <path class="untested" d={facet.surface}/> }
    if not facet.unused.is_empty() { <path class="unused" d={facet.unused}/> }
    if not facet.over.is_empty() { <path class="over" d={facet.over}/> }
    <path class="net" d={facet.net}/>
  }
}

// These show through the surface, so that an overshoot can't hide behind it.
view Markers() {
  for reading in analysis.check.overshoots() key (reading.spot.temperature, reading.spot.charge) {
    (x, y) = @camera.place(reading.spot, reading.limit.approximate())
    <Diamond x={x} y={y}/>
  }

  (across, down) = @camera.place(probe.spot, probe.reading.limit.approximate())

  <circle cx={across} cy={down} r="4"/>
}
