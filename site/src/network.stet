// A sketch as numbered corners, and links between them that each open at some age.
import ./geometry { Point, Segment }
import ./sketch { Barrier, Sketch, last_age }

// The doorstep and each place have a path to a street, if there's one this close.
const path_reach = 48.0

// A link that's never to be crossed opens at this age, which no childhood reaches.
pub const never_opens = last_age + 1

// The doorstep's corner.
pub const home = 0

pub type Centimeters = Int where 1 <= it <= 10_000_000

// A piece of street, or else a path up to a door, which doesn't count as street and is given
// the least length that there is.
pub data Link {
  from: Size,
  to: Size,
  segment: Segment,
  length: Centimeters,
  is_street: Bool,
  opens_at: Int,
}

pub type Network { pub readonly corners: List<Point>, pub readonly links: List<Link> }
  claim home < @corners.size
  claim every link in @links { link.from < @corners.size and link.to < @corners.size }

pub fn Network.of(sketch: Sketch) -> Network {
  claim result.corners[home] == sketch.doorstep
  claim every link in result.links {
    link.segment == Segment { from: result.corners[link.from], to: result.corners[link.to] }
  }

  claim every link in result.links { link.opens_at == opening_age(link.segment, sketch.barriers) }

  // Its streets are the sketch's, each of them once.
  claim result.links.filter(link => link.is_street).map(link => link.segment)
    == sketch.streets.pieces.keys()

  (pieces, paths) = (sketch.streets.pieces.keys(), paths_to_doors(sketch))
  ends = (pieces + paths).flat_map(segment => [segment.from, segment.to])
  var corners = Set.of([sketch.doorstep])
  corners.extend(ends)
  links = pieces.map(piece => link_along(piece, true, corners, sketch))
    + paths.map(path => link_along(path, false, corners, sketch))

  Network { corners: corners.keys(), links }
}

fn link_along(segment: Segment, is_street: Bool, corners: Set<Point>, sketch: Sketch) -> Link {
  length = if is_street { segment.length() * sketch.scale() * 100.0 } else { 0.0 }
  Link {
    from: corners.position(segment.from) else panic("every end is a corner"),
    to: corners.position(segment.to) else panic("every end is a corner"),
    segment,
    length: length.round().to_int_clamped(1, 10_000_000),
    is_street,
    opens_at: opening_age(segment, sketch.barriers),
  }
}

// The age from which every barrier that the segment touches may be crossed.
pub fn opening_age(segment: Segment, barriers: [Barrier]) -> Int {
  claim 0 <= result <= never_opens
  claim every age in 0..=last_age {
    (result <= age) == barriers.all(barrier => barrier.allows(age) or not barrier.touches(segment))
  }

  var age = 0
  for barrier in barriers {
    if barrier.touches(segment) { age = max(age, barrier.allowed_at else never_opens) }
  }

  age
}

fn paths_to_doors(sketch: Sketch) -> List<Segment> {
  doors = [sketch.doorstep] + sketch.places.map(place => place.point)
  doors.filter_map(door => path_to(door, sketch))
}

// The shortest path from a street to a door, on the door's own side of any barrier if there is one.
fn path_to(door: Point, sketch: Sketch) -> Segment? {
  var paths = List<Segment>()
  for piece in sketch.streets.pieces {
    for end in [piece.from, piece.to] {
      if end == door { return none }
      if end.distance_to(door) <= path_reach { paths.push(Segment { from: end, to: door }) }
    }
  }

  paths.sort_by(path => path.length())
  paths.min_by(path => opening_age(path, sketch.barriers))
}
