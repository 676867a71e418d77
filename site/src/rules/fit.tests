import random
import ./allowances { Allowances }
import ./check { verdict_at }
import ./grid { Spot }
import ./surface { Ceiling, Cell, Current, limit_at }
import ./tables {
  axis_of, bare, blank, ceiling_of, limits_of, one_cell, random_ceiling, random_limits, tenths_in,
  tiny_case,
}

fn valley() -> Ceiling {
  ceiling_of([0, 20], [0, 50, 100], [[60, 40, 60], [60, 60, 60]])
}

fn flat() -> Limits { limits_of([0, 20], [0, 100], [[50, 50], [50, 50]]) }

test "an overshoot between two cells is shared by both" {
  expect tenths_in(lowered(flat(), bare(valley()), flat().whole())) == [[400, 400], [500, 500]]
}

test "if one of the two is locked, the other gives it all" {
  limits = edits.with_locks(flat(), one_cell(0, 0), true)
  expect tenths_in(lowered(limits, bare(valley()), limits.whole())) == [[500, 300], [500, 500]]
}

test "a cell isn't sacrificed to an overshoot that it can't mend" {
  limits = limits_of([0, 20], [0, 100], [[90, 50], [50, 50]])
  expect lowered(limits, bare(valley()), one_cell(0, 1)) == limits
}

test "a cell gets back a cut that turns out needless, even beside an overshoot that can't be mended" {
  flat_top = limits_of([0, 20], [0, 40, 80, 100], [[100, 100, 100, 100], [0, 0, 0, 0]])
  limits = edits.with_locks(flat_top, one_cell(0, 0), true)
  dips = [100, 40, 100, 80, 100, 20, 100]
  ceiling = ceiling_of([0, 20], [0, 20, 40, 60, 80, 90, 100], [dips, dips])

  // The lock alone is over at 20 %. Mending 90 % takes the third cell so low that 60 % passes too.
  expect tenths_in(lowered(limits, bare(ceiling), limits.whole()))[0] == [1000, 1000, 100, 300]
}

test "raising stops at a dip between the cells, and shares the room nearly evenly" {
  limits = limits_of([0, 20], [0, 100], [[10, 10], [10, 10]])
  currents = tenths_in(raised(limits, bare(valley()), limits.whole()))
  expect currents[1] == [600, 600]
  expect currents[0].sum() == 800 and (currents[0][0] - currents[0][1]).abs() < 100
}

test "a cell that feeds an untested region isn't raised" {
  limits = limits_of([0, 10, 20], [0, 100], [[1, 1], [1, 1], [1, 1]])
  ceiling = ceiling_of([0, 15, 20], [0, 100], [[9, 9], [9, 9], [9, blank]])
  expect tenths_in(raised(limits, bare(ceiling), limits.whole())) == [[90, 90], [10, 10], [10, 10]]
}

test "a cell isn't raised if that would widen its neighbor's overshoot" {
  limits = limits_of([0, 20], [0, 100], [[20, 1], [1, 1]])
  ceiling = ceiling_of([0, 20], [0, 100], [[9, 9], [9, 9]])
  expect raised(limits, bare(ceiling), limits.whole()) == limits
}

test "the widest tables and the highest currents don't overflow" {
  limits = limits_of([-100, 200], [-100, 200], [[9999, 9999], [9999, 9999]])
  ceiling = ceiling_of(
    [-100, -99, 200],
    [-100, -99, 200],
    [[9999, 9999, 9999], [9999, 0, 9999], [9999, 9999, 9999]],
  )
  expect Check(lowered(limits, bare(ceiling), limits.whole()), bare(ceiling)).verdict == :passes
}

// Gives each cell that `is_tried` picks a tenth more, one at a time. Each has to put more crossings
// over the allowed current than the map has.
fn expect_no_room(map: Limits, envelope: Envelope, is_tried: fn(Size, Size) -> Bool) {
  left_over = Check(map, envelope).count(:overshoots)
  for row, cells in map.rows {
    for column in 0..cells.size {
      if not is_tried(row, column) { continue }
      higher = edits.shifted(map, one_cell(row, column), 1)
      expect Check(higher, envelope).count(:overshoots) > left_over
    }
  }
}

fn expect_no_needless_cut(before: Limits, after: Limits, envelope: Envelope) {
  expect_no_room(after, envelope, (row, column) => {
    expect after.rows[row][column].current <= before.rows[row][column].current
    after.rows[row][column] != before.rows[row][column]
  })
}

test "lowering an unlocked map mends every overshoot, and takes no more than it must" (seed: u32) {
  limits = edits.with_locks(random_limits(seed), random_limits(seed).whole(), false)
  ceiling = random_ceiling(seed)
  after = lowered(limits, bare(ceiling), limits.whole())
  expect Check(after, bare(ceiling)).verdict != :overshoots
  expect_no_needless_cut(limits, after, bare(ceiling))
}

test "with any locks and selection, each tenth that Fit takes mends a crossing" (
  seed: u32,
  top: u8,
) {
  (limits, ceiling) = (random_limits(seed), random_ceiling(seed))
  range = Range { ..limits.whole(), top: Int(top) % limits.rows.size }
  after = lowered(limits, bare(ceiling), range)
  expect_no_needless_cut(limits, after, bare(ceiling))
}

test "raising lifts no spot that ends up over the ceiling or untested" (seed: u32) {
  (limits, ceiling) = (random_limits(seed), random_ceiling(seed))
  after = raised(limits, bare(ceiling), limits.whole())
  for temperature in 0..=600 by 25 {
    for charge in 0..=600 by 25 {
      spot = Spot { temperature, charge }
      is_covered = (limits.temperatures.covers(temperature)
          or ceiling.temperatures.covers(temperature))
        and (limits.charges.covers(charge) or ceiling.charges.covers(charge))
      expect not limit_at(limits, spot).exceeds(limit_at(after, spot))
      if is_covered and limit_at(after, spot).exceeds(limit_at(limits, spot)) {
        expect verdict_at(after, bare(ceiling), spot) == :passes
      }
    }
  }
}

test "raising a map that passes leaves no unlocked cell with room for more" (seed: u32) {
  (limits, ceiling) = (random_limits(seed), generous_ceiling(seed))
  after = raised(limits, bare(ceiling), limits.whole())
  expect Check(after, bare(ceiling)).verdict == :passes
  expect_no_room(after, bare(ceiling), (row, column) => not after.rows[row][column].is_locked)
}

// An uneven ceiling with no blank, which reaches past any of `random_limits` and is above it.
fn generous_ceiling(seed: u32) -> Ceiling {
  var rng = random.new(seed)
  points = axis_of([0, 1 + rng.below(20), 25 + rng.below(20), 70])
  grid.build(points, points, (_, _) => Current.of(2000 + rng.below(2000)))
}

test "with any allowances, Fit mends every overshoot, and takes no more than it must" (seed: u32) {
  (limits, ceiling, allowances) = tiny_case(seed)
  envelope = Envelope(ceiling, allowances)
  after = lowered(limits, envelope, limits.whole())
  expect Check(after, envelope).verdict != :overshoots
  expect_no_needless_cut(limits, after, envelope)
}

test "with any allowances, raising a map that passes uses all the room and no more" (
  seed: u32,
  allowances: Allowances,
) {
  envelope = Envelope(generous_ceiling(seed), allowances)
  shape = random_limits(seed)
  limits = grid.filled(shape.temperatures, shape.charges, Cell { current: 0 })
  after = raised(limits, envelope, limits.whole())
  expect Check(after, envelope).verdict == :passes
  expect_no_room(after, envelope, (_, _) => true)
}
