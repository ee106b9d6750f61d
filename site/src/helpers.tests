// Short ways to write the sketches that tests use.
import ./geometry { Point, X, Y }
import ./sketch { Age, Barrier, Place, Sketch }
import ./streets { Streets }

pub fn at(x: X, y: Y) -> Point { Point { x, y } }

pub fn drawn(lines: [List<Point>]) -> Streets {
  var streets = Streets()
  for line in lines { streets.draw(line) }
  streets
}

pub fn road(name: Str, from: Point, to: Point, allowed_at: Age?) -> Barrier {
  Barrier { name, kind: :road, line: [from, to], allowed_at }
}

pub fn place(name: Str, point: Point, age: Age) -> Place {
  Place { name, kind: :other, point, age }
}

// One street that runs 800 m east from the doorstep, on a sheet where each unit is a meter.
pub fn one_street() -> Sketch {
  Sketch {
    name: "Ana",
    meters_across: 1200,
    doorstep: at(100, 400),
    streets: drawn([[at(100, 400), at(900, 400)]]),
  }
}
