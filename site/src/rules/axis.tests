test "an axis refuses points that tie or go backward" {
  expect Axis([0, 100, 100]) fails AxisError.out_of_order
  expect Axis([0, 100, 50]) fails AxisError.out_of_order
  expect Axis([0]) fails AxisError.too_few
  expect Axis(List.filled_by(33, index => Point(index))) fails AxisError.too_many
}

test "a point moves only between its neighbors" {
  axis = Axis([0, 100, 200])
  expect axis.moving(1, 199).points == [0, 199, 200]
  expect axis.moving(0, -50).points == [-50, 100, 200]
  expect axis.moving(1, 200) fails AxisError.out_of_order
  expect axis.moving(1, 250) fails AxisError.out_of_order
}

test "a dragged point stops short of its neighbors, unless it was nearer already" {
  axis = Axis([0, 5, 200])
  expect [axis.nearest_free(1, 500, gap: 10), axis.nearest_free(1, -50, gap: 10)] == [190, 5]
  expect [axis.nearest_free(0, -50, gap: 10), axis.nearest_free(2, 500, gap: 10)] == [-50, 500]
}

test "points are added in order, and two always remain" {
  axis = Axis([0, 200])
  expect axis.adding(50).points == [0, 50, 200]
  expect axis.adding(200) fails AxisError.out_of_order
  expect axis.adding(50).removing(0).points == [50, 200]
  expect axis.removing(0) fails AxisError.too_few
}

test "the nearer point counts for more, and the ends are held" {
  axis = Axis([0, 100, 200])
  expect axis.locate(130) == Span { low: 1, high: 2, low_weight: 70, high_weight: 30 }
  expect axis.locate(100) == Span.exactly(1)
  expect axis.locate(-1) == Span.exactly(0)
  expect axis.locate(201) == Span.exactly(2)
}

test "respacing keeps the ends, and refuses points that would tie" {
  expect Axis([-200, 0, 800]).respaced(4).points == [-200, 133, 466, 800]
  expect Axis([0, 2]).respaced(4) fails AxisError.out_of_order
}

test "merging keeps each point once" {
  expect merged(Axis([0, 100, 200]), [-50, 100, 150, 300]) == [-50, 0, 100, 150, 200, 300]
}

test "saved points that are out of order aren't read" {
  expect json.try_decode<Axis>(`{"points":[0,5]}`) == Axis([0, 5])
  expect json.try_decode<Axis>(`{"points":[5,5]}`) is none
}
