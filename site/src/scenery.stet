// Little houses along the streets, so that a few strokes look like a neighborhood. They're only
// decoration, and count for nothing.
import ./geometry { Point, Segment, segments_of }
import ./sketch { Sketch }

const setback = 21.0
const house_width = 11.0

// The room that's kept round the middle of a house.
const clear_of_streets = 17
const clear_of_barriers = 26
const clear_of_doors = 36.0
const clear_of_houses = 19.0

// Each house is a short segment, to be drawn with a thick pen.
pub fn houses(sketch: Sketch) -> List<Segment> {
  streets = sketch.streets.pieces.keys()
  barriers = sketch.barriers.flat_map(barrier => segments_of(barrier.line))
  doors = [sketch.doorstep] + sketch.places.map(place => place.point)
  var built = List<Segment>(), middles = List<Point>()
  for street in streets {
    house = house_beside(street) else continue
    middle = house.point_at(0.5)
    if is_near(middle, streets, clear_of_streets) or is_near(middle, barriers, clear_of_barriers) {
      continue
    }

    if doors.any(door => door.distance_to(middle) < clear_of_doors) { continue }
    if middles.any(other => other.distance_to(middle) < clear_of_houses) { continue }
    built.push(house)
    middles.push(middle)
  }

  built
}

// The street's own position picks a side, or none, so houses stay put as more is drawn.
fn house_beside(street: Segment) -> Segment? {
  side = match (street.from.x * 73 + street.to.y * 151) % 7 {
    0 | 3 => 1.0
    1 | 5 => -1.0
    else => return none
  }

  (across, down) = (
    F64(street.to.x - street.from.x) / street.length(),
    F64(street.to.y - street.from.y) / street.length(),
  )
  (x, y) =
    (F64(street.from.x) - down * setback * side, F64(street.from.y) + across * setback * side)
  Segment {
    from: Point.near(x, y),
    to: Point.near(x + across * house_width, y + down * house_width),
  }
}

fn is_near(point: Point, lines: [Segment], gap: u8) -> Bool {
  spot = Segment { from: point, to: point }
  lines.any(line => line.is_boxed_with(spot, margin: gap) and line.distance_to(point) < F64(gap))
}
