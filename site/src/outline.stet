// Shapes, as the text of an SVG path.
import ./geometry { Point, Segment }

pub fn of_segments(segments: [Segment]) -> Text {
  segments.map(it => "M{it.from.x} {it.from.y}L{it.to.x} {it.to.y}").join("")
}

pub fn of_line(line: [Point]) -> Text {
  start = line.first() else return ""
  "M{start.x} {start.y}" + line.map(point => "L{point.x} {point.y}").join("")
}
