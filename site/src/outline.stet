// Shapes, as the text of an SVG path.
import ./geometry { Point, Segment, Spot, Stretch, segments_of }

pub fn of_segments(segments: [Segment]) -> Text {
  segments.map(it => "M{it.from.x} {it.from.y}L{it.to.x} {it.to.y}").join("")
}

pub fn of_stretches(stretches: [Stretch]) -> Text {
  stretches.map(it => it.ends()).map(((from, to)) => "M{written(from)}L{written(to)}").join("")
}

fn written(spot: Spot) -> Text { "{spot.x.round_to(2)} {spot.y.round_to(2)}" }

pub fn of_line(line: [Point]) -> Text {
  start = line.first() else return ""
  "M{start.x} {start.y}" + line.map(point => "L{point.x} {point.y}").join("")
}

// The line, but for what's within `radius` of any of the gaps.
pub fn of_line_between(line: [Point], gaps: [Point], radius: F64) -> Text {
  if gaps.is_empty() { return of_line(line) }
  var path = "", is_down = false
  for segment in segments_of(line) {
    steps = max(segment.length().round().to_int_clamped(), 1)
    for step in 0..steps {
      (from, to) = Stretch { piece: segment, length: steps, start: step, end: step + 1 }.ends()
      is_clear = gaps.all(gap => (F64(gap.x) - to.x).hypot(F64(gap.y) - to.y) > radius)
      if is_clear and not is_down { path.add("M{written(to)}") }
      if is_down and not is_clear { path.add("L{written(from)}") }
      if is_clear and step == steps - 1 { path.add("L{written(to)}") }
      is_down = is_clear
    }
  }

  path
}

test "a line is broken at a gap" {
  line = [Point { x: 0, y: 0 }, Point { x: 50, y: 0 }, Point { x: 100, y: 0 }]
  expect of_line_between(line, [Point { x: 20, y: 0 }], 10.0) == "M1 0L9 0M31 0L50 0L100 0"
}

test "a stretch is drawn between the points of the grid, either way along its piece" {
  piece = Segment { from: Point { x: 10, y: 0 }, to: Point { x: 26, y: 3 } }
  stretch = Stretch { piece, length: 300, start: 0, end: 100 }
  expect of_stretches([stretch, stretch.reversed()]) == "M10 0L15.33 1M15.33 1L10 0"
}
