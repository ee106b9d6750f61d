// All that one person has drawn and said about their childhood.
import json { Json }
import ./geometry { Point, Segment, passes_within }
import ./streets { Streets }
import ./stroke

part obstacles

pub const first_age = 2
pub const last_age = 18

pub type Age = Int where first_age <= it <= last_age

// The real distance from one side of the sheet to the other.
pub type MetersAcross = Int where 200 <= it <= 20_000

// A barrier is drawn with round ends of this radius, and twice as wide.
pub table BarrierKind | label: Str  | radius: u8 {
  road                | "Busy road" | 9
  railway             | "Railway"   | 9
  water               | "River"     | 12
  limit               | "Boundary"  | 9
}

pub table PlaceKind | label: Str {
  friend            | "Friend's house"
  school            | "School"
  park              | "Park"
  shop              | "Shop"
  library           | "Library"
  pool              | "Pool"
  woods             | "Woods"
  family            | "Relative's house"
  other             | "Somewhere else"
}

// From `age` on, what it belongs to may be crossed at this one spot.
pub data Crossing { name: Text, point: Point, age: Age }

// `allowed_at` is none for a barrier that was never to be crossed.
pub data Barrier {
  name: Text,
  kind: BarrierKind,
  line: List<Point>,
  allowed_at: Age?,
  crossings: List<Crossing> = [],
}

// What's saved of one end of a main road's stroke: where the pen was, and the corner that it was
// taken to mean. The road may have changed there since, so `End.of_tip` finds the end as it is now.
pub data Tip { pen: Point, corner: Point }

// Some of the pieces of street, which have two sides. Each of its crossings is at a corner of them.
pub data MainRoad {
  name: Text,
  allowed_at: Age?,
  pieces: Set<Segment>,
  crossings: List<Crossing> = [],
  tips: List<Tip> = [],
}

// `age` is when they first went there alone.
pub data Place { name: Text, kind: PlaceKind, point: Point, age: Age }

// From `age` on, they rode every permitted street within `range_meters` of home, by road.
pub data Bicycle { age: Age, range_meters: u16 }

pub data Sketch {
  name: Text,
  // The last birthday that they've had. A grown-up's is `last_age`.
  age_now: Age = last_age,
  meters_across: MetersAcross = 2000,
  doorstep: Point = Point { x: 600, y: 400 },
  streets: Streets = Streets(),
  main_roads: List<MainRoad> = [],
  barriers: List<Barrier> = [],
  places: List<Place> = [],
  bicycle: Bicycle? = none,
}

pub Sketch is Json

pub const all_ages: List<Age> = List.filled_by(last_age - first_age + 1, i => first_age + i)

// Both ends of each piece, so most corners come twice.
pub fn MainRoad.corners(self) -> List<Point> {
  @pieces.keys().flat_map(piece => [piece.from, piece.to])
}

// Whether the segment meets the barrier's line, or goes under one of its ends.
pub fn Barrier.touches(self, segment: Segment) -> Bool {
  spec meets_line = any i in 1..@line.size {
    segment.touches(Segment { from: @line[i - 1], to: @line[i] })
  }

  claim result == (meets_line or @ends_within(segment, @kind.radius))

  for i in 1..@line.size {
    if segment.touches(Segment { from: @line[i - 1], to: @line[i] }) { return true }
  }

  (some(first), some(last)) = (@line.first(), @line.last()) else return false
  segment.is_within(first, @kind.radius) or segment.is_within(last, @kind.radius)
}

pub spec fn Barrier.ends_within(self, segment: Segment, reach: Int) -> Bool {
  (@line.first() is some(end) and passes_within(segment, end, reach))
    or (@line.last() is some(end) and passes_within(segment, end, reach))
}

// How many meters one unit of the sheet stands for.
pub fn Sketch.scale(self) -> F64 { F64(@meters_across) / F64(geometry.sheet_width) }

// Where the barrier's name and age are written, which is near its start.
pub fn Barrier.sign_point(self) -> Point? {
  points = stroke.evened(@line, 10.0)
  points.get(min(points.size / 2, 6)) else try @line.first()
}

// A main road's are written near its start too.
pub fn MainRoad.sign_point(self) -> Point? {
  (try @pieces.keys().get(min(@pieces.size / 2, 3))).point_at(0.5)
}
