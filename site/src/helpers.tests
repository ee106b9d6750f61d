// Short ways to write the sketches that tests use.
import ./geometry { Point, X, Y }
import ./streets { Streets }

pub fn at(x: X, y: Y) -> Point { Point { x, y } }

pub fn drawn(lines: [List<Point>]) -> Streets {
  var streets = Streets()
  for line in lines { streets.draw(line) }
  streets
}
