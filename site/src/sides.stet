// The sides of a main road. At a corner, the main roads that leave it part the ground like the cuts
// in a cake, and each slice is a side. All that leaves the corner belongs to the slice it lies in.
import ./geometry { Point, Segment }
import ./sketch { MainRoad, Sketch }

// A quarter turn has this many steps, which is enough to tell any two directions on a sheet apart.
const quarter_turn = 16_777_216

// How a link goes along its segment. A piece of main road has a left and a right, as seen from its
// start. A step `across` one stays at a corner, and goes over the piece that leads `toward`
// another.
pub type Course = middle | left | right | across(toward: Point)

// One side of a point. A side is known by the bearing of the cut where it begins, going clockwise.
// It's none for the side that's just above the point, which is the only one away from main roads.
pub data Corner { point: Point, side: Int? = none }

// A number that grows as a direction turns clockwise from straight up. It's even, which leaves the
// odd numbers for directions that are a hair to either side.
pub fn bearing(from: Point, to: Point) -> Int {
  claim result % 2 == 0

  (across, down) = (to.x - from.x, to.y - from.y)
  size = max(across.abs() + down.abs(), 1)
  turn = (down + size) * quarter_turn / size
  2 * if across >= 0 { turn } else { 4 * quarter_turn - turn }
}

// The directions in which a link leaves its two corners. What's right on a main road's line counts
// as just above it, or just left where it runs straight up.
pub fn headings(segment: Segment, course: Course) -> (Int, Int) {
  claim result.0 % 2 != 0 and result.1 % 2 != 0

  (from, to) = (segment.from, segment.to)
  is_left = match course {
    :across(toward) => return (bearing(from, toward) - 1, bearing(from, toward) + 1)
    :left => true
    :right => false
    :middle => segment.has_top_on_left()
  }

  hair = if is_left { -1 } else { 1 }
  (bearing(from, to) + hair, bearing(to, from) - hair)
}

// The side of a point that lies in this direction.
pub fn corner_at(point: Point, heading: Int, sketch: Sketch) -> Corner {
  cuts = cuts_at(point, sketch)
  side = if cuts.any(cut => cut > heading) { cuts.filter(cut => cut < heading).max() } else { none }
  Corner { point, side }
}

// The bearings that part a point's sides. A road that ends on another street makes only one cut, so
// it's all one side. At a dead end the cut goes straight on, so that there's no way round.
fn cuts_at(point: Point, sketch: Sketch) -> List<Int> {
  arms = arms_at(point, sketch)
  var cuts = arms.map(arm => bearing(point, arm))
  arm = arms.first() else return []
  if cuts.all(cut => cut == cuts[0])
      and arms_of(sketch.streets.pieces, point).all(it => bearing(point, it) == cuts[0]) {
    cuts.push(bearing(arm, point))
  }

  cuts
}

// The next corner along each main road that leaves the point.
pub fn arms_at(point: Point, sketch: Sketch) -> List<Point> {
  sketch.main_roads.flat_map(road => arms_of(road.pieces, point))
}

// The far end of each piece that ends at the point.
fn arms_of(pieces: Set<Segment>, point: Point) -> List<Point> {
  var arms = List<Point>()
  for piece in pieces {
    if piece.from == point { arms.push(piece.to) }
    if piece.to == point { arms.push(piece.from) }
  }

  arms
}

// Whether the road leaves a corner in the direction of a point.
pub fn leaves(road: MainRoad, corner: Point, toward: Point) -> Bool {
  arms_of(road.pieces, corner).any(arm => bearing(corner, arm) == bearing(corner, toward))
}

pub fn is_main(piece: Segment, sketch: Sketch) -> Bool {
  sketch.main_roads.any(road => road.pieces.has(piece))
}
