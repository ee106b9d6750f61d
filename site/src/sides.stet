// The sides of a main road. At a corner, the main roads that leave it part the ground like the cuts
// in a cake, and each slice is a side. All that leaves the corner belongs to the slice it lies in.
import ./geometry { Point, Segment }
import ./sketch { MainRoad, Sketch }

// A quarter turn has this many steps, which is enough to tell any two directions on a sheet apart.
const quarter_turn = 16_777_216

// How a link goes along its segment. A piece of main road has a left and a right, as seen from its
// start. A step `across` one stays at a corner, and goes over the piece that leads `toward`
// another.
pub type Course = middle | left | right | across(toward: Point)

// One side of a corner or a door, which is what a route goes through. A side is known by the
// bearing of the cut where it begins, going clockwise. It's none for the side that's just above the
// point, which is the only one away from main roads.
pub data Node { point: Point, side: Int? = none }

// A number that grows as a direction turns clockwise from straight up. It's even, which leaves the
// odd numbers for directions that are a hair to either side.
pub fn bearing(from: Point, to: Point) -> Int {
  claim result % 2 == 0

  // It's 0 straight up, a half turn straight down, and more than that only toward the west.
  claim (result > 4 * quarter_turn) == (to.x < from.x)
  claim if from.x == to.x and from.y != to.y {
    result == if to.y < from.y { 0 } else { 4 * quarter_turn }
  }

  (across, down) = (to.x - from.x, to.y - from.y)
  size = max(across.abs() + down.abs(), 1)
  turn = (down + size) * quarter_turn / size
  2 * if across >= 0 { turn } else { 4 * quarter_turn - turn }
}

// The directions in which a link leaves its two ends. What's right on a main road's line counts
// as just above it, or just left where it runs straight up.
pub fn headings(segment: Segment, course: Course) -> (Int, Int) {
  claim result.0 % 2 != 0 and result.1 % 2 != 0

  (from, to) = (segment.from, segment.to)
  is_left = match course {
    :across(toward) => return (bearing(from, toward) - 1, bearing(from, toward) + 1)
    :left => true
    :right => false
    :middle => segment.has_top_on_left()
  }

  hair = if is_left { -1 } else { 1 }
  (bearing(from, to) + hair, bearing(to, from) - hair)
}

// The side of a point that lies in this direction.
pub fn node_at(point: Point, heading: Int, sketch: Sketch) -> Node {
  claim result.point == point and if heading % 2 != 0 { result.lies_toward(heading, sketch) }

  cuts = cuts_at(point, sketch)
  side = if cuts.any(cut => cut > heading) { cuts.filter(cut => cut < heading).max() } else { none }
  Node { point, side }
}

// The side is between just the same cuts as the heading is.
pub spec fn Node.lies_toward(self, heading: Int, sketch: Sketch) -> Bool {
  opaque
  every a: Int {
    every b: Int {
      if is_cut(a, @point, sketch) and is_cut(b, @point, sketch) {
        @is_between(a, b) == (a < heading < b)
      }
    }
  }
}

// The side lies clockwise of one cut, and short of the other.
pub spec fn Node.is_between(self, a: Int, b: Int) -> Bool { @side is some(side) and a <= side < b }

// A main road leaves the point on this bearing, or else it goes straight on from one's dead end.
pub spec fn is_cut(cut: Int, point: Point, sketch: Sketch) -> Bool {
  (any road in sketch.main_roads { leaves_on(cut, road, point) })
    or is_past_dead_end(cut, point, sketch)
}

pub spec fn leaves_on(cut: Int, road: MainRoad, point: Point) -> Bool {
  any arm: Point {
    is_arm(road.pieces, point, arm) and bearing(point, arm) == cut
  }
}

// A main road comes to the point from `arm`, and no street leaves it in any other direction.
pub spec fn is_dead_end(point: Point, arm: Point, sketch: Sketch) -> Bool {
  (any road in sketch.main_roads { is_arm(road.pieces, point, arm) }) and every other: Point {
    if is_arm(sketch.streets.pieces, point, other)
        or any road in sketch.main_roads { is_arm(road.pieces, point, other) } {
      bearing(point, other) == bearing(point, arm)
    }
  }
}

pub spec fn is_past_dead_end(cut: Int, point: Point, sketch: Sketch) -> Bool {
  any arm: Point {
    is_dead_end(point, arm, sketch) and arm != point and cut == bearing(arm, point)
  }
}

// The road ends at the point, on another street, and no main road goes on from there. One that only
// lies on top of it, and stops there too, closes nothing.
pub spec fn is_way_round(point: Point, road: MainRoad, sketch: Sketch) -> Bool {
  any arm: Point {
    is_arm(road.pieces, point, arm) and is_open_end(point, arm, sketch)
  }
}

spec fn is_open_end(point: Point, arm: Point, sketch: Sketch) -> Bool {
  is_on_street = any other: Point {
    is_arm(sketch.streets.pieces, point, other) and bearing(point, other) != bearing(point, arm)
  }

  is_on_street and every other: Point {
    if any road in sketch.main_roads { is_arm(road.pieces, point, other) } {
      bearing(point, other) == bearing(point, arm)
    }
  }
}

pub spec fn is_arm(pieces: Set<Segment>, point: Point, arm: Point) -> Bool {
  pieces.has(Segment { from: point, to: arm }) or pieces.has(Segment { from: arm, to: point })
}

// The bearings that part a point's sides. A road that ends on another street makes only one cut, so
// it's all one side. At a dead end the cut goes straight on, so that there's no way round.
fn cuts_at(point: Point, sketch: Sketch) -> List<Int> {
  claim every cut in result { cut % 2 == 0 }
  claim every cut: Int {
    if is_cut(cut, point, sketch) { result.has(cut) }
  }

  arms = arms_at(point, sketch)
  cuts = arms.map(arm => bearing(point, arm))
  only = cuts.first() else return []
  is_alone = cuts.all(cut => cut == only)
    and arms_of(sketch.streets.pieces, point).all(arm => bearing(point, arm) == only)
  if is_alone { cuts + arms.map(arm => bearing(arm, point)) } else { cuts }
}

// The road's ends that a route could go round, at any age.
pub fn ways_round(road: MainRoad, sketch: Sketch) -> Set<Point> {
  claim every point: Point { result.has(point) == is_way_round(point, road, sketch) }

  var ends = Set<Point>()
  for piece in road.pieces {
    invariant every end in ends { is_way_round(end, road, sketch) }
    invariant every done in road.pieces {
      if not _rest.has(done) {
        (if is_open_end(done.from, done.to, sketch) { ends.has(done.from) })
          and if is_open_end(done.to, done.from, sketch) { ends.has(done.to) }
      }
    }

    if is_open_at(piece.from, piece.to, sketch) { ends.add(piece.from) }
    if is_open_at(piece.to, piece.from, sketch) { ends.add(piece.to) }
  }

  ends
}

fn is_open_at(point: Point, arm: Point, sketch: Sketch) -> Bool {
  claim result == is_open_end(point, arm, sketch)

  cut = bearing(point, arm)
  arms_at(point, sketch).all(other => bearing(point, other) == cut)
    and arms_of(sketch.streets.pieces, point).any(other => bearing(point, other) != cut)
}

// The next corner along each main road that leaves the point.
pub fn arms_at(point: Point, sketch: Sketch) -> List<Point> {
  claim every arm: Point {
    result.has(arm) == any road in sketch.main_roads { is_arm(road.pieces, point, arm) }
  }

  sketch.main_roads.flat_map(road => arms_of(road.pieces, point))
}

// The far end of each piece that ends at the point.
fn arms_of(pieces: Set<Segment>, point: Point) -> List<Point> {
  claim every arm: Point { result.has(arm) == is_arm(pieces, point, arm) }

  var arms = List<Point>()
  for piece in pieces {
    invariant every arm in arms { is_arm(pieces, point, arm) }
    invariant every done in pieces {
      if not _rest.has(done) {
        (if done.from == point { arms.has(done.to) })
          and if done.to == point { arms.has(done.from) }
      }
    }

    if piece.from == point { arms.push(piece.to) }
    if piece.to == point { arms.push(piece.from) }
  }

  arms
}

// Whether the road leaves a corner in the direction of a point.
pub fn leaves(road: MainRoad, corner: Point, toward: Point) -> Bool {
  claim result == leaves_on(bearing(corner, toward), road, corner)

  arms_of(road.pieces, corner).any(arm => bearing(corner, arm) == bearing(corner, toward))
}

pub fn is_main(piece: Segment, sketch: Sketch) -> Bool {
  sketch.main_roads.any(road => road.pieces.has(piece))
}
