import ../rules/tables { bare, blank, ceiling_of, limits_of }

// Draws the whole plane as a single piece, five units square.
fn drawn(limits: [List<Int>], corner: Int, region: Region) -> Text {
  check = Check(
    limits_of([0, 10], [0, 100], limits),
    bare(ceiling_of([0, 10], [0, 100], [[50, 50], [50, corner]])),
  )
  outline(check, region, scale.across([0, 1000], 0.0, 5.0), scale.across([0, 100], 0.0, 5.0))
}

test "a boundary is drawn where the two surfaces meet" {
  expect drawn([[40, 90], [10, 10]], 50, :above(1.0)) == "M1.0 0.0L5.0 0.0L5.0 2.5Z"
  expect drawn([[50, 50], [0, 50]], 50, :below(0.8)) == "M4.0 5.0L0.0 5.0L0.0 1.0Z"
}

test "a limit that equals the ceiling isn't drawn as over it" {
  expect drawn([[50, 50], [50, 50]], 50, :above(1.0)) == ""
}

test "a tile with an untested corner isn't drawn as tested" {
  expect drawn([[0, 0], [0, 0]], 50, :tested) == "M0.0 0.0L5.0 0.0L5.0 5.0L0.0 5.0Z"
  expect drawn([[0, 0], [0, 0]], blank, :tested) == ""
}
