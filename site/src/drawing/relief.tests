import ../rules/tables { bare, blank, ceiling_of, limits_of }

fn facets_at(degrees: Int) -> List<Facet> {
  limits = limits_of([0, 10, 20], [0, 100], [[0, 0], [50, 50], [100, 100]])
  ceiling = ceiling_of([0, 10, 20], [0, 100], [[0, 0], [40, 60], [100, blank]])
  check = Check(limits, bare(ceiling))
  facets(Project { limits, ceiling, step: 1, slack: 20 }, check, Camera(check, degrees))
}

test "the far tiles are painted first, from whichever side" {
  expect facets_at(0).map(it => (it.height, it.is_tested)) == [(75, false), (25, true)]
  expect facets_at(180).map(it => (it.height, it.is_tested)) == [(25, true), (75, false)]
}

test "from the front, the cold edge is nearest and the overshoot is on the left" {
  cold = facets_at(0)[1]
  expect cold.surface == "M102.0 296.9L418.0 296.9L418.0 161.0L102.0 161.0Z"
  expect cold.over == "M260.0 161.0L102.0 161.0L102.0 296.9Z"
  expect cold.net.contains("M418.0 145.2L102.0 176.8")
}
