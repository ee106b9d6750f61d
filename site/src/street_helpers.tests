// What the tests of drawing and of merging share. The measures go by the pieces alone, and use none
// of the searches that they check.
import ./geometry { Point }
import ./helpers { at }
import ./streets { Streets }
import ./stroke

pub const high_street: List<Point> = [at(100, 400), at(500, 400)]

pub fn length_of(streets: Streets) -> F64 { streets.pieces.keys().sum(piece => piece.length()) }

pub fn group_count(streets: Streets) -> Int { groups_of(streets).size }

// The corners of each separate group of streets.
pub fn groups_of(streets: Streets) -> List<Set<Point>> {
  var groups = List<Set<Point>>()
  for piece in streets.pieces {
    var joined = Set.of([piece.from, piece.to])
    for group in groups.filter(it => it.has(piece.from) or it.has(piece.to)) {
      joined.add_all(group)
    }

    groups.retain(it => not it.has(piece.from) and not it.has(piece.to))
    groups.push(joined)
  }

  groups
}

// Whether the streets lead from a stroke's start to its end without ever straying 40 from the pen.
pub fn has_way_along(streets: Streets, line: [Point]) -> Bool {
  points = stroke.evened(line, 8.0)
  var here = streets.pieces.filter(piece => piece.distance_to(line[0]) <= 14.0)
  for pen in points {
    close = streets.pieces.filter(piece => piece.distance_to(pen) <= 40.0)
    here.retain_all(close)
    loop {
      ends = Set.of(here.keys().flat_map(piece => [piece.from, piece.to]))
      further = close.filter(piece => ends.has(piece.from) or ends.has(piece.to))
      if further.size == here.size { break }
      here = further
    }
  }

  here.any(piece => piece.distance_to(line[line.size - 1]) <= 14.0)
}

pub fn expect_touching_joined(streets: Streets) {
  groups = groups_of(streets)
  for a in streets.pieces {
    group = groups.first_where(it => it.has(a.from)) else panic("every piece is in a group")
    expect streets.pieces.all(b => not a.touches(b) or group.has(b.from))
  }
}

pub type Percent = Int where 0 <= it <= 100
pub type Degrees = Int where 0 <= it < 360
pub type Miss = Int where -40 <= it <= 40
pub type Shake = Int where -3 <= it <= 3

// A position on axes that are turned about the middle of the sheet.
pub fn turned(x: Int, y: Int, angle: Degrees) -> Point {
  radians = F64(angle) * 3.14159265 / 180.0
  (sine, cosine) = (radians.sin(), radians.cos())
  Point.near(600.0 + F64(x) * cosine - F64(y) * sine, 400.0 + F64(x) * sine + F64(y) * cosine)
}

// Everything happens in one small square, so that strokes and rubbings often overlap.
pub data Spot { across: Percent, down: Percent }

pub fn Spot.point(self) -> Point { at(100 + 2 * @across, 100 + 2 * @down) }
