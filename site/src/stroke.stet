// A stroke is the list of points that a pen passed over.
import ./geometry { Point, segments_of, total_length }

pub fn length(stroke: [Point]) -> F64 { total_length(segments_of(stroke)) }

// Spaces points evenly along a stroke, from its first to its last, and at least `spacing` apart.
// That also takes the tremble out of it. A stroke that's shorter than `spacing` gives no points.
pub fn evened(stroke: [Point], spacing: F64) -> List<Point> {
  whole = length(stroke)
  steps = (whole / spacing).floor().to_int_clamped(0)
  if steps == 0 { return [] }
  step = whole / F64(steps)

  var points = List<Point>(), passed = 0.0
  for segment in segments_of(stroke) {
    span = segment.length()
    while points.size < steps and F64(points.size) * step < passed + span {
      points.push(segment.point_at((F64(points.size) * step - passed) / span))
    }

    passed += span
  }

  points.push(stroke[stroke.size - 1])
  points
}

test "points are spaced evenly, round corners and past a pause" {
  stroke = [(0, 0), (0, 0), (30, 0), (30, 0), (30, 30)].map(((x, y)) => Point.near(F64(x), F64(y)))
  expect evened(stroke, 18.0).map(point => (point.x, point.y))
    == [(0, 0), (20, 0), (30, 10), (30, 30)]
  expect evened(stroke, 61.0).is_empty() and evened([], 10.0).is_empty()
}

test "the points lie on the stroke, run from end to end, and leave no wide gap" (
  stroke: [Point; 5],
) {
  points = evened(stroke, 16.0)
  expect points.is_empty() == (length(stroke) < 16.0)
  expect points.all(point => segments_of(stroke).any(it => it.distance_to(point) < 1.5))
  expect segments_of(points).all(step => step.length() < 33.5)
  if not points.is_empty() {
    expect (points[0], points[points.size - 1]) == (stroke[0], stroke[4])
  }
}
