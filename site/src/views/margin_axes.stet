// The margin map's axes. The limits' points are handles along the top and the left, and the
// ceiling's are written opposite them.
import page
import ../drawing/scale { Scale }
import ../rules/grid { Side }
import ../rules/tenths
import ../state/document
import ../state/dragging
import ../state/gestures { slop }
import ../state/requests
import ./margin_frame { bottom, left, right, top, width }

pub view CeilingLabels() {
  live ceiling = document.current.ceiling

  <g class="ceiling">
    <text class="title" x="2" y={bottom + 19.0}>"Ceiling"</text>
    for point in margin_frame.x.labeled(@ceiling.charges.points, 20.0) {
      <text x={margin_frame.x.at(point)} y={bottom + 19.0} text-anchor="middle">
        {tenths.short(point)}
      </text>
    }
    <text x={right + 14.0} y={bottom + 19.0}>"%"</text>
    for point in margin_frame.y.labeled(@ceiling.temperatures.points, 12.0) {
      <text x={right + 7.0} y={margin_frame.y.at(point) + 4.0}>"{tenths.short(point)}°"</text>
    }
  </g>
}

pub view Handles(side: Side, scale: Scale) {
  live points = document.current.limits.axis(side).points
  live labeled = scale.labeled(@points, if side == :charge { 32.0 } else { 17.0 })

  for index, point in @points key index {
    <Handle side={side} index={index} point={point} scale={scale} has_room={@labeled.has(point)}/>
  }
}

// The point and the pointer as they were when the handle was pressed. `zoom` is the drawing's units
// for each pixel.
data Hold { pointer: Int, place: F64, pixel: F64, zoom: F64, has_moved: Bool = false }

view Handle(side: Side, index: Size, point: Int, scale: Scale, has_room: Bool) {
  var hold: Hold? = none
  live is_held = dragging.drag is some(drag) and drag.side == side and drag.index == index

  fn pixel_of(event: PointerEvent) -> F64 {
    if side == :charge { event.client_x } else { event.client_y }
  }

  fn grab(event: PointerEvent) {
    if event.button != 0 or dragging.drag is not none { return }
    drawing = page.rect("#margins") else return
    @hold = Hold {
      pointer: event.id,
      place: scale.at(point),
      pixel: pixel_of(event),
      zoom: width / drawing.width,
    }

    requests.grab_point(side, index)
  }

  fn move(event: PointerEvent) {
    edit held = @hold else return
    distance = pixel_of(event) - held.pixel
    if not @is_held or event.id != held.pointer or (distance.abs() < slop and not held.has_moved) {
      return
    }

    held.has_moved = true
    dragging.move_to(scale.value_at(held.place + distance * held.zoom))
  }

  fn release(event: PointerEvent) {
    held = @hold else return
    if not @is_held or event.id != held.pointer { return }
    dragging.drop()
    if not held.has_moved { requests.edit_point(side, index) }
  }

  <g
    class="handle {side.name}"
    class.held={@is_held}
    on.pointerdown={grab(event)}
    on.pointermove={move(event)}
    on.pointerup={release(event)}
    on.pointercancel={if @is_held { dragging.cancel() }}
  >
    <title>"Drag to move this {side.line}, or click to edit it"</title>
    <Grip side={side} point={point} place={scale.at(point)} has_label={has_room or @is_held}/>
  </g>
}

// A handle that's too near the next for its label is drawn as a narrow tab.
view Grip(side: Side, point: Int, place: F64, has_label: Bool) {
  match side {
    :charge => {
      size = if has_label { 30.0 } else { 5.0 }
      <rect x={place - size / 2.0} y={top - 26.0} width={size} height="18" rx="4"/>
      if has_label {
        <text x={place} y={top - 13.0}>{tenths.short(point)}</text>
      }
    }
    :temperature => {
      size = if has_label { 16.0 } else { 4.0 }
      <rect x={left - 58.0} y={place - size / 2.0} width="50" height={size} rx="4"/>
      if has_label {
        <text x={left - 33.0} y={place + 4.0}>{side.show(point)}</text>
      }
    }
  }
}
