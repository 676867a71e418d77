import ../rules/allowances { Allowances }
import ../rules/tables { bare, blank, ceiling_of, limits_of }

// Draws the whole plane as a single piece, five units square.
fn drawn(limits: [List<Int>], corner: Int, region: Region) -> Text {
  map = limits_of([0, 10], [0, 100], limits)
  envelope = bare(ceiling_of([0, 10], [0, 100], [[50, 50], [50, corner]]))
  drawn_at_height(map, envelope, region, 5.0)
}

fn drawn_at_height(limits: Limits, envelope: Envelope, region: Region, height: F64) -> Text {
  check = Check(limits, envelope)
  (x, y) = (scale.across(check.charges, 0.0, 5.0), scale.across(check.temperatures, 0.0, height))
  outline(tiles_of(limits, envelope, check, x, y), region, x, y)
}

test "a boundary is drawn where the two surfaces meet" {
  expect drawn([[40, 90], [10, 10]], 50, :over) == "M1.0 0.0L5.0 0.0L5.0 2.5Z"
  expect drawn([[50, 50], [0, 50]], 50, :below(0.8)) == "M4.0 5.0L0.0 5.0L0.0 1.0Z"
}

test "a limit that equals the ceiling isn't drawn as over it" {
  expect drawn([[50, 50], [50, 50]], 50, :over) == ""
}

test "a tile with an untested corner isn't drawn as tested" {
  expect drawn([[0, 0], [0, 0]], 50, :tested) == "M0.0 0.0L5.0 0.0L5.0 5.0L0.0 5.0Z"
  expect drawn([[0, 0], [0, 0]], blank, :tested) == ""
}

test "room under a ridge of the allowed current is drawn, though its tile's corners have none" {
  limits = limits_of([0, 30], [0, 100], [[0, 0], [0, 0]])
  ceiling = ceiling_of([0, 10, 20, 30], [0, 100], [[0, 0], [100, 100], [100, 100], [0, 0]])
  path =
    drawn_at_height(limits, Envelope(ceiling, Allowances { temperature: 100 }), :below(0.8), 30.0)
  expect path == "M5.0 10.0L5.0 15.0L0.0 15.0L0.0 10.0ZM0.0 15.0L5.0 15.0L5.0 20.0L0.0 20.0Z"
}

test "readings that may be at an untested spot aren't drawn as tested, but can be drawn as over" {
  limits = limits_of([0, 18, 20, 30], [0, 100], [[40, 40], [40, 40], [60, 60], [60, 60]])
  ceiling = ceiling_of([0, 20, 30], [0, 100], [[50, 50], [50, 50], [blank, blank]])
  envelope = Envelope(ceiling, Allowances { temperature: 20 })
  expect drawn_at_height(limits, envelope, :tested, 30.0).ends_with("L5.0 18.0L0.0 18.0Z")
  expect drawn_at_height(limits, envelope, :over, 30.0)
    == "M5.0 19.0L5.0 20.0L0.0 20.0L0.0 19.0ZM0.0 20.0L5.0 20.0L5.0 22.0L0.0 22.0Z"
}
