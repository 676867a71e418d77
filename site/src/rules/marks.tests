import ./tables { at, bare, blank, ceiling_of, limits_of }

test "each gap gets its worst crossing, and cells get no mark" {
  limits = limits_of([0, 20], [0, 100], [[50, 50], [50, 50]])
  ceiling = ceiling_of(
    [-5, 0, 20],
    [0, 20, 50, 70, 100],
    [[10, 50, 50, 50, 50], [50, blank, 30, 40, 50], [50, 50, 50, 50, 10]],
  )
  marks = marks_of(Check(limits, bare(ceiling)), limits.temperatures, limits.charges)
  expect marks.map(mark => (mark.row, mark.column, mark.down, mark.across, mark.reading.spot))
    == [(0, 0, -1, 0, at(-5, 0)), (0, 0, 0, 1, at(0, 50))]
}
