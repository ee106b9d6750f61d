import ./helpers { at }

fn segment(from_x: X, from_y: Y, to_x: X, to_y: Y) -> Segment {
  Segment { from: at(from_x, from_y), to: at(to_x, to_y) }
}

test "segments touch when they cross, meet at an end or overlap" {
  street = segment(0, 10, 20, 10)
  expect street.touches(segment(10, 0, 10, 20))
  expect street.touches(segment(20, 10, 30, 40))
  expect street.touches(segment(10, 10, 10, 20))
  expect street.touches(segment(15, 10, 40, 10))
}

test "segments that come close don't touch" {
  street = segment(0, 10, 20, 10)
  expect not street.touches(segment(10, 11, 10, 20))
  expect not street.touches(segment(21, 10, 40, 10))
  expect not segment(0, 0, 20, 20).touches(segment(1, 0, 21, 20))
  expect not segment(0, 0, 20, 20).touches(segment(20, 0, 11, 10))
}

test "a crossing lies on both segments, give or take rounding" (a: Segment, b: Segment) {
  expect a.touches(b) == b.touches(a.reversed())
  if a.crossing(b) is some(point) {
    expect a.distance_to(point) < 1.5 and b.distance_to(point) < 1.5
  }
}

expect segment(0, 0, 40, 20).crossing(segment(10, 0, 10, 90)) == at(10, 5)
expect segment(0, 0, 40, 0).closest_to(at(10, 30)) == at(10, 0)
expect segment(0, 0, 40, 0).distance_to(at(43, 4)) == 5.0
expect Point.near(-5.0, 9000.0) == at(0, 800)
expect segment(0, 0, 40, 0).gap_to(segment(10, 7, 10, 90)) == 7.0
expect segment(10, 90, 10, 7).gap_to(segment(0, 0, 40, 0)) == 7.0
expect segment(0, 20, 40, 20).gap_to(segment(10, 0, 10, 90)) == 0.0
expect segment(0, 0, 40, 0).is_alongside(segment(90, 50, 50, 32))
expect not segment(0, 0, 40, 0).is_alongside(segment(90, 50, 50, 30))
