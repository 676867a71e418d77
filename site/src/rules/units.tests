import ./tables { at }

fn whole_points(points: [Point]) -> List<Int> {
  AxisUnit.whole.rounded(Axis(points), :temperature).points
    .map(point => AxisUnit.whole.count(point))
}

test "a point goes to the nearest whole number, and a half goes away from zero" {
  expect whole_points([-1000, -75, -64, -4, 124, 225, 1995]) == [-100, -8, -6, 0, 12, 23, 200]
  expect whole_points([-5, 4, 5]) == [-1, 0, 1]
}

test "two points that round to the same number are refused, and named" {
  expect whole_points([0, 115, 124, 200]) fails PointsMerge { low: 115, high: 124, .. }
  expect whole_points([-4, 4]) fails PointsMerge { low: -4, high: 4, .. }
}

// From the first and last temperature and charge level, in tenths.
fn cutoffs_at(cold: Point, hot: Point, empty: Point, full: Point) -> Cutoffs {
  Cutoffs {
    first: Spot { temperature: cold, charge: empty },
    last: Spot { temperature: hot, charge: full },
  }
}

test "cut-offs round inward, whether or not that's nearest" {
  expected = Cutoffs { first: at(2, 13), last: at(38, 87) }
  expect AxisUnit.whole.within(cutoffs_at(17, 383, 126, 874)) == expected
  expect AxisUnit.whole.within(cutoffs_at(11, 389, 121, 879)) == expected
  expect AxisUnit.whole.within(expected) == expected
  expect AxisUnit.whole.within(cutoffs_at(-195, -14, 0, 1000)) == cutoffs_at(-190, -20, 0, 1000)
}

test "cut-offs that meet or cross once they're whole leave no reading" {
  expect AxisUnit.whole.within(cutoffs_at(91, each(99, 109), 0, 1000)) is none
  expect AxisUnit.whole.within(cutoffs_at(0, 200, 491, each(499, 509))) is none
}

test "tenths move nothing" (point: Point) {
  expect AxisUnit.tenths.count(AxisUnit.tenths.nearest(point)) == point
  expect AxisUnit.tenths.within(cutoffs_at(-14, 383, 126, 874)) == cutoffs_at(-14, 383, 126, 874)
}
