import ./axis { Axis }

// Any run of at least two of the points, which the two numbers choose.
fn part_of(axis: Axis, start: u8, length: u8) -> Axis {
  first = Int(start) % (axis.size() - 1)
  last = first + 1 + Int(length) % (axis.size() - first - 1)
  Axis(axis.points[first..=last]) catch _ { panic("part of an axis is one") }
}

test "whatever is removed from the ends of the sample's ceiling, it's made up" (
  top: u8,
  height: u8,
  left: u8,
  width: u8,
) {
  ceiling = new_project().ceiling
  trimmed = new_project().with_axes(
    :ceiling,
    part_of(ceiling.temperatures, top, height),
    part_of(ceiling.charges, left, width),
  )
  expect is_made_up(trimmed.ceiling)
}
