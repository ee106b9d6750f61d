// The lemmas behind geometry's claims.
part of geometry

proof fn no_spot_is_missed(a: Segment, b: Segment, i: Int, j: Int, n: Int) {
  require meet_at(a, b, i, j, n)
  claim a.touches(b)

  spans_overlap(a.from.x, a.to.x, b.from.x, b.to.x, i, j, n)
  spans_overlap(a.from.y, a.to.y, b.from.y, b.to.y, i, j, n)

  // Neither lies wholly to one side of the other.
  ends_straddle(a, b, i, j, n)
  ends_straddle(b, a, j, i, n)
}

proof fn spans_overlap(a_from: Int, a_to: Int, b_from: Int, b_to: Int, i: Int, j: Int, n: Int) {
  require n > 0 and 0 <= i <= n and 0 <= j <= n
  require a_from * (n - i) + a_to * i == b_from * (n - j) + b_to * j
  claim min(a_from, a_to) <= max(b_from, b_to) and min(b_from, b_to) <= max(a_from, a_to)
}

// The shared spot is on b's line, and its side of that line is a blend of the sides of a's ends.
proof fn ends_straddle(a: Segment, b: Segment, i: Int, j: Int, n: Int) {
  require meet_at(a, b, i, j, n)
  claim not a.is_to_one_side_of(b)

  prove b.side_of(a.from) * (n - i) + b.side_of(a.to) * i == 0
}

// Segments that touch either cross, or lie on one line with an end of one on the other.
proof fn find_the_spot(a: Segment, b: Segment) {
  require a.touches(b)
  claim meet(a, b)

  (start, end) = (b.side_of(a.from), b.side_of(a.to))
  if start != end {
    lines_cross(a, b)
    return
  }

  // The shared spot is whichever end lies on the other segment.
  an_end_overlaps(a, b)
  (a_size, b_size) = (max(blocks(a.from, a.to), 1), max(blocks(b.from, b.to), 1))
  if b.has(a.from) {
    a_point_is_a_spot(b, a.from)
    name_the_spot(a, b, 0, blocks(b.from, a.from), b_size)
  } else if b.has(a.to) {
    a_point_is_a_spot(b, a.to)

    // It's all the way along a.
    name_the_spot(a, b, b_size, blocks(b.from, a.to), b_size)
  } else {
    // Neither of a's ends is on b, so b lies within a.
    a_point_is_a_spot(a, b.from)

    // It's at b's start.
    name_the_spot(a, b, blocks(a.from, b.from), 0, a_size)
  }
}

proof fn name_the_spot(a: Segment, b: Segment, i: Int, j: Int, n: Int) {
  require meet_at(a, b, i, j, n) and n <= 10_000_000
  claim meet(a, b)
}

proof fn lines_cross(a: Segment, b: Segment) {
  spec (start, end) = (b.side_of(a.from), b.side_of(a.to))

  require a.touches(b) and start != end

  claim meet_at(a, b, start.abs(), a.side_of(b.from).abs(), (start - end).abs())
}

// The distance by city blocks, which is a whole number.
spec fn blocks(a: Point, b: Point) -> Int { (a.x - b.x).abs() + (a.y - b.y).abs() }

spec fn Segment.has(self, point: Point) -> Bool {
  @side_of(point) == 0 and @is_boxed_with(Segment.dot(point))
}

proof fn an_end_overlaps(a: Segment, b: Segment) {
  require a.touches(b) and b.side_of(a.from) == b.side_of(a.to)
  claim b.has(a.from) or b.has(a.to) or a.has(b.from)
}

proof fn a_point_is_a_spot(a: Segment, point: Point) {
  require a.has(point)
  claim meet_at(a, Segment.dot(point), blocks(a.from, point), 0, max(blocks(a.from, a.to), 1))
}

// The spot of a segment that's nearest to a point is `nearest_step` of these along it.
spec fn steps_in(segment: Segment) -> Int {
  max(squared(segment.to.x - segment.from.x, segment.to.y - segment.from.y), 1)
}

spec fn nearest_step(segment: Segment, point: Point) -> Int {
  along = (point.x - segment.from.x) * (segment.to.x - segment.from.x)
    + (point.y - segment.from.y) * (segment.to.y - segment.from.y)
  along.clamp(0, steps_in(segment))
}

// The point is the spot that's i nths of the way along, rounded to the grid.
spec fn is_rounded_spot(segment: Segment, i: Int, n: Int, point: Point) -> Bool {
  n > 0
    and 0 <= i <= n
    and 5 * (segment.from.x * (n - i) + segment.to.x * i - point.x * n).abs() <= 3 * n
    and 5 * (segment.from.y * (n - i) + segment.to.y * i - point.y * n).abs() <= 3 * n
}

proof fn share_is_rounded(segment: Segment, share: F64, i: Int, n: Int) {
  require 0 < n <= 10_000_000 and 0 <= i <= n
  require 0.0 <= share <= 1.0 and (share * F64(n) - F64(i)).abs() <= 1e-6
  claim is_rounded_spot(segment, i, n, segment.point_at(share))

  coordinate_is_rounded(segment.from.x, segment.to.x, share, i, n, sheet_width)
  coordinate_is_rounded(segment.from.y, segment.to.y, share, i, n, sheet_height)
}

proof fn coordinate_is_rounded(from: X, to: X, share: F64, i: Int, n: Int, edge: X) {
  require 0 < n <= 10_000_000 and 0 <= i <= n and from <= edge and to <= edge
  require 0.0 <= share <= 1.0 and (share * F64(n) - F64(i)).abs() <= 1e-6

  spec exact = F64(from) + F64(to - from) * share
  spec rounded = exact.round().to_int_clamped(0, edge)
  claim 5 * (from * (n - i) + to * i - rounded * n).abs() <= 3 * n

  prove -0.01 <= exact <= F64(edge) + 0.01
  prove (F64(rounded) - exact).abs() <= 0.51
  prove (exact * F64(n) - (F64(from) * F64(n) + F64(to - from) * F64(i))).abs() <= 0.01
  prove (F64(rounded) * F64(n) - exact * F64(n)).abs() <= 0.52 * F64(n)
  prove (F64(rounded) * F64(n) - (F64(from) * F64(n) + F64(to - from) * F64(i))).abs()
    <= 0.55 * F64(n)
  prove (F64(rounded * n - from * n - (to - from) * i)).abs() <= 0.57 * F64(n)
  float_bound_is_exact(rounded * n - from * n - (to - from) * i, n)
}

proof fn float_bound_is_exact(error: Int, n: Int) {
  require 0 < n <= 10_000_000 and error.abs() <= 100_000_000_000
  require F64(error).abs() <= 0.57 * F64(n)
  claim 5 * error.abs() <= 3 * n
}

proof fn closest_is_rounded(segment: Segment, point: Point) {
  claim is_rounded_spot(
    segment,
    nearest_step(segment, point),
    steps_in(segment),
    segment.closest_to(point),
  )

  (i, n) = (nearest_step(segment, point), steps_in(segment))
  (across, down) = (segment.to.x - segment.from.x, segment.to.y - segment.from.y)
  along = (point.x - segment.from.x) * across + (point.y - segment.from.y) * down
  if across != 0 or down != 0 {
    prove n == across * across + down * down
    share = (F64(along) / F64(n)).clamp(0.0, 1.0)
    prove (share * F64(n) - F64(i)).abs() <= 1e-6
    share_is_rounded(segment, share, i, n)
  }
}

proof fn distance_in_squares(a: Point, b: Point, reach: Int) {
  require 0 <= reach <= 2000
  claim if a.distance_to(b) <= F64(reach) { squared(b.x - a.x, b.y - a.y) <= reach * reach }
  claim if squared(b.x - a.x, b.y - a.y) < reach * reach { a.distance_to(b) <= F64(reach) }
}

proof fn triangle(x: Int, y: Int, reach: Int, dx: Int, dy: Int, extra: Int) {
  require reach >= 0 and extra >= 0
  require squared(x, y) <= reach * reach and squared(dx, dy) < extra * extra
  claim squared(x + dx, y + dy) < (reach + extra) * (reach + extra)

  (dot, cross) = (x * dx + y * dy, x * dy - y * dx)
  prove dot * dot + cross * cross == squared(x, y) * squared(dx, dy)
  product_grows(squared(x, y), reach * reach, squared(dx, dy), extra * extra)
  root_grows(dot, reach * extra)
}

proof fn product_grows(a: Int, more_a: Int, b: Int, more_b: Int) {
  require 0 <= a <= more_a and 0 <= b <= more_b
  claim a * b <= more_a * more_b
}

proof fn root_grows(a: Int, b: Int) {
  require b >= 0 and a * a <= b * b
  claim a <= b
}

proof fn rounding_is_small(dx: Int, dy: Int, n: Int) {
  require n > 0 and 5 * dx.abs() <= 3 * n and 5 * dy.abs() <= 3 * n
  claim squared(dx, dy) < n * n
}

proof fn spot_is_near(segment: Segment, i: Int, n: Int, rounded: Point, point: Point, reach: Int) {
  require is_rounded_spot(segment, i, n, rounded) and reach >= 0
  require squared(point.x - rounded.x, point.y - rounded.y) <= reach * reach
  claim is_spot_within(segment, i, n, point, reach + 1)

  dx = segment.from.x * (n - i) + segment.to.x * i - rounded.x * n
  dy = segment.from.y * (n - i) + segment.to.y * i - rounded.y * n
  rounding_is_small(dx, dy, n)
  triangle((rounded.x - point.x) * n, (rounded.y - point.y) * n, reach * n, dx, dy, n)
}

proof fn rounded_is_near(
  segment: Segment,
  i: Int,
  n: Int,
  rounded: Point,
  point: Point,
  reach: Int,
) {
  require is_rounded_spot(segment, i, n, rounded) and reach >= 0
  require is_spot_within(segment, i, n, point, reach)
  claim squared(point.x - rounded.x, point.y - rounded.y) < (reach + 1) * (reach + 1)

  (x, y) =
    (segment.from.x * (n - i) + segment.to.x * i, segment.from.y * (n - i) + segment.to.y * i)
  rounding_is_small(rounded.x * n - x, rounded.y * n - y, n)
  triangle(x - point.x * n, y - point.y * n, reach * n, rounded.x * n - x, rounded.y * n - y, n)
}

proof fn no_spot_is_nearer(segment: Segment, j: Int, m: Int, point: Point, reach: Int) {
  require is_spot_within(segment, j, m, point, reach)
  claim is_spot_within(segment, nearest_step(segment, point), steps_in(segment), point, reach)

  (x, y) = (segment.from.x - point.x, segment.from.y - point.y)
  (dx, dy) = (segment.to.x - segment.from.x, segment.to.y - segment.from.y)
  along = -(x * dx + y * dy)
  if along <= 0 {
    start_is_nearest(x, y, dx, dy, j, m, reach)
  } else if along >= squared(dx, dy) {
    start_is_nearest(x + dx, y + dy, -dx, -dy, m - j, m, reach)
  } else {
    foot_is_nearest(x, y, dx, dy, j, m, reach)
    n = squared(dx, dy)
    prove steps_in(segment) == n and nearest_step(segment, point) == along
    spot_from_start(segment, along, n, point, reach)
  }
}

proof fn nearest_spot_decides(segment: Segment, point: Point, reach: Int) {
  spec i = nearest_step(segment, point)
  spec n = steps_in(segment)
  claim passes_within(segment, point, reach) == is_spot_within(segment, i, n, point, reach)

  prove every j: Int {
    every m: Int {
      if is_spot_within(segment, j, m, point, reach) { is_spot_within(segment, i, n, point, reach) }
    }
  } by {
    no_spot_is_nearer(segment, j, m, point, reach)
  }
}

proof fn spot_from_start(segment: Segment, i: Int, n: Int, point: Point, reach: Int) {
  spec across = (segment.from.x - point.x) * n + (segment.to.x - segment.from.x) * i
  spec down = (segment.from.y - point.y) * n + (segment.to.y - segment.from.y) * i

  require 0 < i < n and squared(across, down) <= squared(reach * n, 0)

  claim is_spot_within(segment, i, n, point, reach)
}

// In these two the point is the origin, and the segment goes from (x, y) by (dx, dy).
proof fn start_is_nearest(x: Int, y: Int, dx: Int, dy: Int, j: Int, m: Int, reach: Int) {
  require m > 0 and j >= 0 and x * dx + y * dy >= 0
  require squared(x * m + dx * j, y * m + dy * j) <= squared(reach * m, 0)
  claim squared(x, y) <= reach * reach

  prove squared(x * m + dx * j, y * m + dy * j)
    == squared(x, y) * m * m + 2 * (x * dx + y * dy) * j * m + squared(dx * j, dy * j)
}

proof fn foot_is_nearest(x: Int, y: Int, dx: Int, dy: Int, j: Int, m: Int, reach: Int) {
  spec (i, n) = (-(x * dx + y * dy), squared(dx, dy))

  require m > 0 and squared(x * m + dx * j, y * m + dy * j) <= squared(reach * m, 0)

  claim squared(x * n + dx * i, y * n + dy * i) <= squared(reach * n, 0)

  cross = x * dy - y * dx
  prove n * squared(x * m + dx * j, y * m + dy * j) == squared(cross * m, n * j - i * m)
  product_grows(n, n, squared(x * m + dx * j, y * m + dy * j), squared(reach * m, 0))
  prove cross * cross * m * m <= n * reach * reach * m * m
  prove cross * cross <= n * reach * reach
  prove squared(x * n + dx * i, y * n + dy * i) == n * cross * cross
}

proof fn rounded_is_surrounded(segment: Segment, i: Int, n: Int, point: Point) {
  require is_rounded_spot(segment, i, n, point)
  claim segment.surrounds(point, 0)
}

proof fn quotient_is_a_share(start: Int, end: Int) {
  require start.abs() <= 5_000_000 and end.abs() <= 5_000_000 and start != end
  require (start >= 0 and end <= 0) or (start <= 0 and end >= 0)

  spec share = F64(start) / F64(start - end)
  claim 0.0 <= share <= 1.0 and (share * F64((start - end).abs()) - F64(start.abs())).abs() <= 1e-6
}

proof fn crossing_is_on_both(a: Segment, b: Segment) {
  spec (start, end) = (b.side_of(a.from), b.side_of(a.to))

  require a.touches(b) and start != end

  spec point = a.point_at(F64(start) / F64(start - end))
  claim a.surrounds(point, 0) and b.surrounds(point, 0)

  (i, j, n) = (start.abs(), a.side_of(b.from).abs(), (start - end).abs())
  lines_cross(a, b)
  quotient_is_a_share(start, end)
  share_is_rounded(a, F64(start) / F64(start - end), i, n)
  rounded_is_surrounded(b, j, n, point)
}

proof fn blend_is_between(from: X, to: X, share: F64, edge: X) {
  require 0.0 <= share <= 1.0 and from <= edge and to <= edge

  spec exact = F64(from) + F64(to - from) * share
  spec rounded = exact.round().to_int_clamped(0, edge)
  claim min(from, to) <= rounded <= max(from, to)

  prove -0.01 <= exact <= F64(edge) + 0.01
  prove (F64(rounded) - exact).abs() <= 0.51
  if from <= to {
    prove F64(from) - 0.01 <= exact <= F64(to) + 0.01
  } else {
    prove F64(to) - 0.01 <= exact <= F64(from) + 0.01
  }
}

proof fn end_is_close(segment: Segment, end: Point, reach: Int) {
  require 0 <= reach < 255
  claim if passes_within(segment, end, reach) {
    segment.distance_to(end) <= F64(reach + 1) and segment.surrounds(end, reach + 1)
  }

  distance_is_true(segment, end, reach)
  near_is_surrounded(segment.closest_to(end), end, reach + 1)
}
