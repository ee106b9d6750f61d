// Shapes, as the text of an SVG path.
import ./geometry { Point, Segment, Spot, Stretch }

pub fn of_segments(segments: [Segment]) -> Text {
  segments.map(it => "M{it.from.x} {it.from.y}L{it.to.x} {it.to.y}").join("")
}

pub fn of_stretches(stretches: [Stretch]) -> Text {
  stretches.map(it => it.ends()).map(((from, to)) => "M{written(from)}L{written(to)}").join("")
}

fn written(spot: Spot) -> Text { "{spot.x.round_to(2)} {spot.y.round_to(2)}" }

pub fn of_line(line: [Point]) -> Text {
  start = line.first() else return ""
  "M{start.x} {start.y}" + line.map(point => "L{point.x} {point.y}").join("")
}

test "a stretch is drawn between the points of the grid, either way along its piece" {
  piece = Segment { from: Point { x: 10, y: 0 }, to: Point { x: 26, y: 3 } }
  stretch = Stretch { piece, length: 300, start: 0, end: 100 }
  expect of_stretches([stretch, stretch.reversed()]) == "M10 0L15.33 1M15.33 1L10 0"
}
