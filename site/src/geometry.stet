// Points and straight lines on a sheet of paper. Coordinates are whole numbers, so whether a street
// touches a barrier has an exact answer.
import json { Json }

part proofs/geometry

pub const sheet_width = 1200
pub const sheet_height = 800

pub type X = Int where 0 <= it <= sheet_width
pub type Y = Int where 0 <= it <= sheet_height

pub data Point is Json { x: X, y: Y }
pub data Segment is Json { from: Point, to: Point }

// The point of the sheet that's closest to a position, which may be off its edge.
pub fn Point.near(x: F64, y: F64) -> Point {
  Point {
    x: x.round().to_int_clamped(0, sheet_width),
    y: y.round().to_int_clamped(0, sheet_height),
  }
}

pub fn Point.distance_to(self, other: Point) -> F64 {
  // It's Pythagoras's answer, but for the rounding of a float.
  claim 0.0 <= result <= 1443.0 and if self == other { result == 0.0 }
  claim (result * result - F64(squared(other.x - @x, other.y - @y))).abs() <= 1e-8

  F64(@square_distance_to(other)).sqrt()
}

pub fn Point.is_near_any(self, points: [Point], reach: F64) -> Bool {
  points.any(point => point.distance_to(self) <= reach)
}

// It's positive if `a` and `b` are less than a right angle apart, as seen from this point.
pub fn Point.dot_product(self, a: Point, b: Point) -> Int {
  (a.x - @x) * (b.x - @x) + (a.y - @y) * (b.y - @y)
}

// This is exact, so it's the one to compare.
pub fn Point.square_distance_to(self, other: Point) -> Int {
  (across, down) = (other.x - @x, other.y - @y)
  across * across + down * down
}

// Sorts points from the nearest to `target` on. Of two that are as near, the one that's farther
// left comes first, and then the higher, so it doesn't matter which was drawn first.
pub fn Point.nearness_to(self, target: Point) -> (Int, Int, Int) {
  (@square_distance_to(target), @x, @y)
}

pub spec fn squared(across: Int, down: Int) -> Int { across * across + down * down }

// A segment of no length.
pub fn Segment.dot(point: Point) -> Segment { Segment { from: point, to: point } }

pub fn Segment.length(self) -> F64 { @from.distance_to(@to) }

pub fn Segment.reversed(self) -> Segment { Segment { from: @to, to: @from } }

pub fn Segment.ends_at(self, point: Point) -> Bool { @from == point or @to == point }

// The point is in the box round the segment, or no more than `margin` outside it.
pub spec fn Segment.surrounds(self, point: Point, margin: Int) -> Bool {
  min(@from.x, @to.x) - margin <= point.x <= max(@from.x, @to.x) + margin
    and min(@from.y, @to.y) - margin <= point.y <= max(@from.y, @to.y) + margin
}

// The point that's `share` of the way along, from 0 to 1.
pub fn Segment.point_at(self, share: F64) -> Point {
  claim if 0.0 <= share <= 1.0 { @surrounds(result, 0) } by {
    blend_is_between(@from.x, @to.x, share, sheet_width)
    blend_is_between(@from.y, @to.y, share, sheet_height)
  }

  Point.near(
    F64(@from.x) + F64(@to.x - @from.x) * share,
    F64(@from.y) + F64(@to.y - @from.y) * share,
  )
}

pub fn Segment.closest_to(self, point: Point) -> Point {
  claim @surrounds(result, 0)

  (across, down) = (@to.x - @from.x, @to.y - @from.y)
  if across == 0 and down == 0 { return @from }
  along = (point.x - @from.x) * across + (point.y - @from.y) * down
  @point_at((F64(along) / F64(across * across + down * down)).clamp(0.0, 1.0))
}

pub fn Segment.distance_to(self, point: Point) -> F64 { @closest_to(point).distance_to(point) }

// Unlike `distance_to`, this rounds nothing. The closest spot is i nths of the way along.
pub fn Segment.is_within(self, point: Point, reach: u8) -> Bool {
  claim result == passes_within(self, point, reach) by { nearest_spot_decides(self, point, reach) }

  along = (point.x - @from.x) * (@to.x - @from.x) + (point.y - @from.y) * (@to.y - @from.y)
  n = max(@from.square_distance_to(@to), 1)
  i = along.clamp(0, n)
  across = @from.x * (n - i) + @to.x * i - point.x * n
  down = @from.y * (n - i) + @to.y * i - point.y * n
  (x, y, radius) = (i128(across), i128(down), i128(reach) * n)
  x * x + y * y <= radius * radius
}

// This is positive on one side of the segment's line, negative on the other, and 0 on it.
fn Segment.side_of(self, point: Point) -> Int {
  (@to.x - @from.x) * (point.y - @from.y) - (@to.y - @from.y) * (point.x - @from.x)
}

fn Segment.is_to_one_side_of(self, other: Segment) -> Bool {
  (start, end) = (other.side_of(@from), other.side_of(@to))
  (start > 0 and end > 0) or (start < 0 and end < 0)
}

// Whether the boxes round the two segments come within `margin` of each other.
pub fn Segment.is_boxed_with(self, other: Segment, margin: u8 = 0) -> Bool {
  min(@from.x, @to.x) <= max(other.from.x, other.to.x) + margin
    and min(other.from.x, other.to.x) <= max(@from.x, @to.x) + margin
    and min(@from.y, @to.y) <= max(other.from.y, other.to.y) + margin
    and min(other.from.y, other.to.y) <= max(@from.y, @to.y) + margin
}

// Whether the two have any point in common, even an end.
pub fn Segment.touches(self, other: Segment) -> Bool {
  @is_boxed_with(other) and not @is_to_one_side_of(other) and not other.is_to_one_side_of(self)
}

// Whether it goes over the other without sharing an end. It's taken to be a hair above where it is,
// and far less than that to the left, so that it's never right on the other's line.
pub fn Segment.goes_over(self, other: Segment) -> Bool {
  // It only does if they touch, and it always does if they touch at no end of either.
  claim if result { @touches(other) }
  claim if @touches(other)
      and other.side_of(@from) != 0
      and other.side_of(@to) != 0
      and @side_of(other.from) != 0
      and @side_of(other.to) != 0 {
    result
  }

  @is_boxed_with(other)
    and not other.ends_at(@from)
    and not other.ends_at(@to)
    and other.has_on_left(@from, is_raised: true) != other.has_on_left(@to, is_raised: true)
    and @has_on_left(other.from, is_raised: false) != @has_on_left(other.to, is_raised: false)
}

// A point that's right on the line is raised by that hair, or else lowered.
fn Segment.has_on_left(self, point: Point, is_raised: Bool = true) -> Bool {
  side = @side_of(point)
  if side == 0 { @has_top_on_left() == is_raised } else { side < 0 }
}

// Whether what's just above it is on its left. If it's upright, that's the side toward the west.
pub fn Segment.has_top_on_left(self) -> Bool {
  @from.x < @to.x or (@from.x == @to.x and @from.y > @to.y)
}

// The least distance between the two.
pub fn Segment.gap_to(self, other: Segment) -> F64 {
  if @touches(other) { return 0.0 }
  min(
    min(@distance_to(other.from), @distance_to(other.to)),
    min(other.distance_to(@from), other.distance_to(@to)),
  )
}

// Whether the two run within 25 degrees of parallel. The number is that angle's sine.
pub fn Segment.is_alongside(self, other: Segment) -> Bool {
  F64((other.side_of(@to) - other.side_of(@from)).abs()) < 0.42 * @length() * other.length()
}

// Where the two cross, to the nearest point. It's none if they miss, or are parallel.
pub fn Segment.crossing(self, other: Segment) -> Point? {
  claim if result is some(point) { @surrounds(point, 0) and other.surrounds(point, 0) }

  if not @touches(other) { return none }
  (start, end) = (other.side_of(@from), other.side_of(@to))
  if start == end { return none }
  proof crossing_is_on_both(self, other)

  @point_at(F64(start) / F64(start - end))
}

// A position on the sheet that needn't be on its grid.
pub data Spot { x: F64, y: F64 }

// The part of a piece that's from `start` to `end` along it, where the whole is `length` long. Its
// ends aren't rounded to the grid, which could bend it onto a barrier that the piece just misses.
pub data Stretch { piece: Segment, length: Int, start: Int, end: Int }
  where 0 <= start < end <= length

pub fn Stretch.ends(self) -> (Spot, Spot) { (@spot_at(@start), @spot_at(@end)) }

fn Stretch.spot_at(self, along: Int) -> Spot {
  (from, to, share) = (@piece.from, @piece.to, F64(along) / F64(@length))
  Spot { x: F64(from.x) + F64(to.x - from.x) * share, y: F64(from.y) + F64(to.y - from.y) * share }
}

// The same part of the same piece, going the other way.
pub fn Stretch.reversed(self) -> Stretch {
  Stretch { ..self, piece: @piece.reversed(), start: @length - @end, end: @length - @start }
}

pub fn total_length(segments: [Segment]) -> F64 { segments.sum(segment => segment.length()) }

// The segments that join each point to the next.
pub fn segments_of(line: [Point]) -> List<Segment> {
  claim result.size == max(line.size - 1, 0)
  claim every i in 0..result.size { result[i] == Segment { from: line[i], to: line[i + 1] } }

  List.filled_by(max(line.size - 1, 0), i => Segment { from: line[i], to: line[i + 1] })
}

// The spot that's i nths of the way along one segment is also j nths of the way along the other.
pub spec fn meet_at(a: Segment, b: Segment, i: Int, j: Int, n: Int) -> Bool {
  n > 0
    and 0 <= i <= n
    and 0 <= j <= n
    and a.from.x * (n - i) + a.to.x * i == b.from.x * (n - j) + b.to.x * j
    and a.from.y * (n - i) + a.to.y * i == b.from.y * (n - j) + b.to.y * j
}

// Where two segments with whole ends meet at all, they meet at some fraction of each.
pub spec fn meet(a: Segment, b: Segment) -> Bool {
  any i: Int {
    any j: Int {
      any n: Int { meet_at(a, b, i, j, n) }
    }
  }
}

// No crossing is ever missed, and there's never a false alarm.
pub proof fn a_touch_is_a_shared_spot(a: Segment, b: Segment) {
  about meet(a, b)
  claim a.touches(b) == meet(a, b)
  claim a.reversed().touches(b) == a.touches(b)

  prove every i: Int {
    every j: Int {
      every n: Int {
        if meet_at(a, b, i, j, n) { a.touches(b) }
      }
    }
  } by {
    no_spot_is_missed(a, b, i, j, n)
  }

  if a.touches(b) { find_the_spot(a, b) }
}

// The spot that's i nths of the way along the segment is within `reach` of the point.
pub spec fn is_spot_within(segment: Segment, i: Int, n: Int, point: Point, reach: Int) -> Bool {
  across = segment.from.x * (n - i) + segment.to.x * i - point.x * n
  down = segment.from.y * (n - i) + segment.to.y * i - point.y * n
  n > 0 and 0 <= i <= n and squared(across, down) <= squared(reach * n, 0)
}

pub spec fn passes_within(segment: Segment, point: Point, reach: Int) -> Bool {
  any i: Int {
    any n: Int { is_spot_within(segment, i, n, point, reach) }
  }
}

pub proof fn passes_either_way(segment: Segment, point: Point, reach: Int) {
  claim if passes_within(segment.reversed(), point, reach) { passes_within(segment, point, reach) }

  prove every i: Int {
    every n: Int {
      if is_spot_within(segment.reversed(), i, n, point, reach) {
        is_spot_within(segment, n - i, n, point, reach)
      }
    }
  }
}

// A segment's distance from a point is right to within one unit of the sheet.
pub proof fn distance_is_true(segment: Segment, point: Point, reach: Int) {
  require 0 <= reach <= 1500
  claim if segment.distance_to(point) <= F64(reach) { passes_within(segment, point, reach + 1) }
  claim if passes_within(segment, point, reach) { segment.distance_to(point) <= F64(reach + 1) }

  (i, n, closest) = (nearest_step(segment, point), steps_in(segment), segment.closest_to(point))
  closest_is_rounded(segment, point)
  distance_in_squares(closest, point, reach)
  distance_in_squares(closest, point, reach + 1)
  if segment.distance_to(point) <= F64(reach) { spot_is_near(segment, i, n, closest, point, reach) }
  nearest_spot_decides(segment, point, reach)
  if passes_within(segment, point, reach) { rounded_is_near(segment, i, n, closest, point, reach) }
}

// Two segments that don't meet are closest at an end of one of them.
pub spec fn come_within(a: Segment, b: Segment, reach: Int) -> Bool {
  meet(a, b)
    or passes_within(a, b.from, reach)
    or passes_within(a, b.to, reach)
    or passes_within(b, a.from, reach)
    or passes_within(b, a.to, reach)
}

// Two segments that come close are measured as close, give or take rounding.
pub proof fn gap_is_true(a: Segment, b: Segment, reach: Int) {
  require 0 <= reach < 255 and come_within(a, b, reach)
  claim a.is_boxed_with(b, margin: u8(reach + 1))
  claim a.touches(b)
    or a.distance_to(b.from) <= F64(reach + 1)
    or a.distance_to(b.to) <= F64(reach + 1)
    or b.distance_to(a.from) <= F64(reach + 1)
    or b.distance_to(a.to) <= F64(reach + 1)

  end_is_close(a, b.from, reach)
  end_is_close(a, b.to, reach)
  end_is_close(b, a.from, reach)
  end_is_close(b, a.to, reach)
}

pub proof fn near_is_surrounded(a: Point, b: Point, reach: Int) {
  require 0 <= reach <= 500
  claim if a.distance_to(b) <= F64(reach) { Segment.dot(b).surrounds(a, reach) }

  distance_in_squares(a, b, reach)
}

// What rounding can add to the distances of `distance_grows_slowly`.
pub const distance_rounding = 3

// Moving a point moves it no farther from a segment than that, give or take rounding.
pub proof fn distance_grows_slowly(
  segment: Segment,
  from: Point,
  reach: Int,
  to: Point,
  moved: Int,
) {
  require 0 <= reach <= 500 and 0 <= moved <= 500
  require segment.distance_to(from) <= F64(reach) and from.distance_to(to) <= F64(moved)
  claim segment.distance_to(to) <= F64(reach + moved + distance_rounding)

  (i, n, closest) = (nearest_step(segment, from), steps_in(segment), segment.closest_to(from))
  closest_is_rounded(segment, from)
  distance_in_squares(closest, from, reach)
  distance_in_squares(from, to, moved)
  triangle(from.x - closest.x, from.y - closest.y, reach, to.x - from.x, to.y - from.y, moved + 1)
  spot_is_near(segment, i, n, closest, to, reach + moved + 1)
  distance_is_true(segment, to, reach + moved + 2)
}
