// The path from a street up to each door, which is the doorstep or a place.
import ./bans { opening_age }
import ./geometry { Point, Segment, squared }
import ./lengths { length_of }
import ./sketch { Sketch }

// A door has a path to a street, if there's one this close.
const path_reach = 48

pub fn paths_to_doors(sketch: Sketch) -> List<Segment> {
  claim every path in result { is_path_to_door(path, sketch) and is_path(path, sketch) }
  claim every door: Point {
    if is_door(door, sketch) and needs_path(door, sketch) {
      any path in result { path.to == door }
    }
  }

  claim every a in result {
    every b in result {
      if a.to == b.to { a == b }
    }
  }

  doors = [sketch.doorstep] + sketch.places.map(place => place.point)
  from_home = doorstep_path(sketch)
  joined = home_island(sketch, from_home)
  doors.filter_map(door => if door == sketch.doorstep {
    from_home
  } else {
    place_path(door, sketch, joined)
  })
}

// The corners of the streets that lead to the doorstep, whatever may be crossed.
fn home_island(sketch: Sketch, from_home: Segment?) -> Set<Point> {
  sketch.streets.island_of(from_home?.from else sketch.doorstep)
}

// The doorstep keeps to its own side of any barrier. There it takes the group of streets with the
// most length, so that a stub beside it can't cut it off from the rest.
fn doorstep_path(sketch: Sketch) -> Segment? {
  claim (result is not none) == needs_path(sketch.doorstep, sketch)
  claim if result is some(path) {
    path.to == sketch.doorstep and is_best_from_home(path, sketch)
  }

  paths = paths_in_reach(sketch.doorstep, sketch)
  lengths = joined_lengths(paths, sketch)
  paths.min_by(
    path => (
      opening_age(path, sketch),
      -(lengths.get(path.from) else panic("each path's group is measured")),
      path.from.nearness_to(path.to),
    )
  )
}

// The length of street that's joined to each path's corner. Many of them share a group of streets,
// which is measured only once.
fn joined_lengths(paths: [Segment], sketch: Sketch) -> Map<Point, Int> {
  claim every path in paths { result.has(path.from) }
  claim every corner, length in result { is_joined_length(length, corner, sketch) }

  var lengths = Map<Point, Int>()
  for path in paths {
    if lengths.has(path.from) { continue }
    group = sketch.streets.island_of(path.from)
    var length = 0
    for piece in sketch.streets.pieces.keys() {
      if group.has(piece.from) { length += length_of(piece, sketch) }
    }

    prove length == length_within(group, sketch)
    for corner in group { lengths[corner] = length }
  }

  lengths
}

// The shortest path from a street to a place, on its own side of any barrier if there is one. It
// takes a street that isn't `joined` to the doorstep only if no other is in reach.
fn place_path(door: Point, sketch: Sketch, joined: Set<Point>) -> Segment? {
  claim (result is not none) == needs_path(door, sketch)
  claim if result is some(path) { path.to == door and is_best_path(path, sketch, joined) }

  paths_in_reach(door, sketch).min_by(
    path => (not joined.has(path.from), opening_age(path, sketch), path.from.nearness_to(door))
  )
}

// A door that's right on a street's corner has none.
fn paths_in_reach(door: Point, sketch: Sketch) -> List<Segment> {
  claim every path in result { path.to == door and is_path(path, sketch) }
  claim every from: Point {
    if is_path(Segment { from, to: door }, sketch) { result.has(Segment { from, to: door }) }
  }

  var paths = List<Segment>()
  for piece in sketch.streets.pieces {
    for end in [piece.from, piece.to] {
      if end == door { return [] }
      if end.square_distance_to(door) <= path_reach * path_reach {
        paths.push(Segment { from: end, to: door })
      }
    }
  }

  paths
}

// It's the best path to the doorstep or to a place.
pub spec fn is_path_to_door(path: Segment, sketch: Sketch) -> Bool {
  opaque
  is_door(path.to, sketch)
    and if path.to == sketch.doorstep {
      is_best_from_home(path, sketch)
    } else {
      is_best_path(path, sketch, home_island(sketch, doorstep_path(sketch)))
    }
}

pub spec fn is_door(point: Point, sketch: Sketch) -> Bool {
  point == sketch.doorstep or any place in sketch.places { place.point == point }
}

pub spec fn is_on_street(point: Point, sketch: Sketch) -> Bool {
  any piece in sketch.streets.pieces { piece.from == point or piece.to == point }
}

// It goes from a street's corner to a door that isn't one, and is no more than 48 long.
pub spec fn is_path(path: Segment, sketch: Sketch) -> Bool {
  is_on_street(path.from, sketch) and not is_on_street(path.to, sketch) and span(path) <= 48 * 48
}

spec fn span(path: Segment) -> Int { squared(path.to.x - path.from.x, path.to.y - path.from.y) }

pub spec fn needs_path(door: Point, sketch: Sketch) -> Bool {
  any from: Point { is_path(Segment { from, to: door }, sketch) }
}

// No path to the doorstep opens sooner. None that opens as soon is from a group of streets with
// more length, or is shorter and from a group with as much.
spec fn is_best_from_home(path: Segment, sketch: Sketch) -> Bool {
  is_path(path, sketch) and every from: Point {
    other = Segment { from, to: path.to }
    if is_path(other, sketch) {
      any length: Int {
        any other_length: Int {
          is_joined_length(length, path.from, sketch)
            and is_joined_length(other_length, from, sketch)
            and (opening_age(path, sketch), -length, span(path))
              <= (opening_age(other, sketch), -other_length, span(other))
        }
      }
    }
  }
}

// It's the length of all the streets that are joined to the corner, whatever may be crossed.
spec fn is_joined_length(length: Int, corner: Point, sketch: Sketch) -> Bool {
  opaque
  any group: Set<Point> {
    sketch.streets.is_island_of(group, corner) and length == length_within(group, sketch)
  }
}

spec fn length_within(group: Set<Point>, sketch: Sketch) -> Int {
  sketch.streets.pieces.keys()
    .sum(piece => if group.has(piece.from) { length_of(piece, sketch) } else { 0 })
}

// A place's path is from a `joined` street if any is. Of those that are alike in that, none opens
// sooner, and none that opens as soon is shorter.
spec fn is_best_path(path: Segment, sketch: Sketch, joined: Set<Point>) -> Bool {
  is_path(path, sketch) and every from: Point {
    other = Segment { from, to: path.to }
    if is_path(other, sketch) {
      if joined.has(path.from) != joined.has(from) {
        joined.has(path.from)
      } else {
        (opening_age(path, sketch), span(path)) <= (opening_age(other, sketch), span(other))
      }
    }
  }
}
