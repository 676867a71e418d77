import ./tables { limits_of, one_cell, random_limits, tenths_in }

test "scaling rounds down, and a shift stops at zero" {
  limits = limits_of([0, 10], [0, 100], [[1, 15], [20, 30]])
  top_row = Range { top: 0, bottom: 0, left: 0, right: 1 }
  expect tenths_in(scaled(limits, top_row, 975)) == [[9, 146], [200, 300]]
  expect tenths_in(shifted(limits, top_row, -20)) == [[0, 130], [200, 300]]
}

test "a blend follows the axes' spacing, and not the cells' positions" {
  limits = limits_of([0, 30, 40], [0, 20, 100], [[0, 9, 100], [8, 9, 18], [40, 9, 0]])
  expect tenths_in(blended(limits, limits.whole(), :across))
    == [[0, 200, 1000], [80, 100, 180], [400, 320, 0]]
  expect tenths_in(blended(limits, limits.whole(), :down))
    == [[0, 90, 1000], [300, 90, 250], [400, 90, 0]]
  expect tenths_in(blended(limits, limits.whole(), :corners))
    == [[0, 200, 1000], [300, 290, 250], [400, 320, 0]]
}

test "blending a single cell leaves it" (blend: Blend) {
  limits = limits_of([0, 10], [0, 100], [[1, 15], [20, 30]])
  expect blended(limits, one_cell(1, 1), blend) == limits
}

test "smoothing halves a spike and lifts its neighbors" {
  limits = limits_of([0, 10, 20], [0, 10, 20, 30], [[0, 0, 0, 0], [0, 80, 0, 0], [0, 0, 0, 0]])
  expect tenths_in(smoothed(limits, limits.whole()))[1] == [0, 400, 100, 0]
}

test "smoothing leaves an even slope alone, on uneven axes" {
  limits = limits_of([0, 5, 40], [0, 80, 100], [[0, 80, 100], [10, 90, 110], [80, 160, 180]])
  expect smoothed(limits, limits.whole()) == limits
}

test "a locked spike stays, and still lifts its neighbor" {
  spiked = limits_of([0, 10, 20], [0, 10, 20, 30], [[0, 0, 0, 0], [0, 80, 0, 0], [0, 0, 0, 0]])
  limits = with_locks(spiked, one_cell(1, 1), true)
  expect count_locked(limits, limits.whole()) == 1
  expect tenths_in(smoothed(limits, limits.whole()))[1] == [0, 800, 100, 0]
}

test "smoothing makes no new peak or dip" (seed: u32) {
  limits = random_limits(seed)
  before = tenths_in(limits).flat_map(row => row)
  for current in tenths_in(smoothed(limits, limits.whole())).flat_map(row => row) {
    expect before.any(other => other <= current) and before.any(other => other >= current)
  }
}
