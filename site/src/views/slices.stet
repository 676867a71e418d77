// The readout for the probed spot, and the two slices through it.
import ../drawing/scale
import ../drawing/slice { slice_through }
import ../rules/grid { Side }
import ../rules/tenths
import ../state/analysis
import ../state/document
import ../state/probe
import ./shapes { Diamond }
import ./words

const left = 40.0
const right = 402.0
const top = 10.0
const bottom = 150.0

// Without any, the allowed current is just the ceiling.
live has_allowances = not document.current.allowances.are_zero()

pub view Slices() {
  <section class="panel" aria-label="Slices">
    <header>
      <h2>"At {probe.spot.show()}"</h2>
      <p class="readout">
        <span class="key limit">"Limit {words.amps(probe.reading.limit.rounded_down())}"</span>
        if @has_allowances and probe.reading.allowed.current is some(allowed) {
          <span class="key allowed">"Allowed {words.amps(allowed.rounded_down())}"</span>
        }
        if probe.reading.ceiling is some(ceiling) {
          <span class="key ceiling">"Ceiling {words.amps(ceiling.rounded_down())}"</span>
        }
        <strong data-verdict={probe.reading.verdict()}>{words.standing(probe.reading)}</strong>
      </p>
    </header>
    <div class="charts">
      <Chart
        side={:charge}
        caption="By charge, at {Side.temperature.show(probe.spot.temperature)}"
      />
      <Chart
        side={:temperature}
        caption="By temperature, at {Side.charge.show(probe.spot.charge)}"
      />
    </div>
  </section>
}

view Chart(side: Side, caption: Str) {
  live slice =
    slice_through(document.current.limits, analysis.envelope, analysis.check, side, probe.spot)
  live ticks = scale.ticks_up_to(@slice.highest())
  live x = scale.across(@slice.points(), left, right)
  live y = scale.across(@ticks, bottom, top)
  live paths = @slice.paths(@x, @y)
  live own_points = document.current.limits.axis(side).points

  <figure id="slice-{side.name}">
    <svg viewBox="0 0 420 170" role="img" aria-label={caption}>
      <path d={@paths.untested} fill="url(#hatching)"/>
      for tick in @ticks {
        <line class="rule" x1={left} x2={right} y1={@y.at(tick)} y2={@y.at(tick)}/>
        <text class="tick" x={left - 6.0} y={@y.at(tick) + 4.0} text-anchor="end">
          "{tenths.short(tick)} A"
        </text>
      }
      for point in @x.labeled(@own_points, 22.0) {
        <text x={@x.at(point)} y={bottom + 15.0} text-anchor="middle">{tenths.short(point)}</text>
      }
      <line
        class="probe"
        x1={@x.at(probe.spot.on(side))}
        x2={@x.at(probe.spot.on(side))}
        y1={top}
        y2={bottom}
      />
      <path class="over" d={@paths.over}/>
      <path class="ceiling" d={@paths.ceiling}/>
      if @has_allowances { <path class="allowed" d={@paths.allowed}/> }
      <path class="limit" d={@paths.limit}/>
      for reading in @slice.readings key reading.spot.on(side) {
        (across, down) = (@x.at(reading.spot.on(side)), @y.place(reading.limit.approximate()))
        if reading.verdict() == :overshoots {
          <Diamond x={across} y={down}/>
        } else if @own_points.has(reading.spot.on(side)) {
          <circle cx={across} cy={down} r="2.5"/>
        }
      }
    </svg>
    <figcaption>{caption}</figcaption>
  </figure>
}
