import ../rules/tables { at, bare, blank, ceiling_of, limits_of }

test "a slice shows where the limit cuts across a dip, and where the ceiling stops" {
  limits = limits_of([0, 10], [0, 100], [[40, 40], [60, 60]])
  ceiling = ceiling_of([0, 10], [0, 20, 40, 100], [[60, 40, 60, 60], [60, 40, 60, blank]])
  slice = slice_through(limits, bare(ceiling), Check(limits, bare(ceiling)), :charge, at(5, 0))
  paths = slice.paths(scale.across([0, 1000], 0.0, 100.0), scale.across([0, 1000], 100.0, 0.0))
  expect slice.highest() == 600
  expect paths.limit == "M0.0 50.0L20.0 50.0L40.0 50.0L100.0 50.0"
  expect paths.ceiling == "M0.0 40.0L20.0 60.0M20.0 60.0L40.0 40.0"
  expect paths.over
    == "M10.0 50.0L20.0 50.0L20.0 60.0L10.0 50.0ZM20.0 50.0L30.0 50.0L30.0 50.0L20.0 60.0Z"
  expect paths.untested == "M40.0 100.0L40.0 0.0L100.0 0.0L100.0 100.0Z"
}
