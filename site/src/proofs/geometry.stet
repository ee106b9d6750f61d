// The lemmas behind geometry's claims.
part of geometry

proof fn no_spot_is_missed(a: Segment, b: Segment, i: Int, j: Int, n: Int) {
  require meet_at(a, b, i, j, n)
  claim a.touches(b)

  spans_overlap(a.from.x, a.to.x, b.from.x, b.to.x, i, j, n)
  spans_overlap(a.from.y, a.to.y, b.from.y, b.to.y, i, j, n)
  ends_straddle(a, b, i, j, n)
  ends_straddle(b, a, j, i, n)
}

proof fn spans_overlap(a_from: Int, a_to: Int, b_from: Int, b_to: Int, i: Int, j: Int, n: Int) {
  require n > 0 and 0 <= i <= n and 0 <= j <= n
  require a_from * (n - i) + a_to * i == b_from * (n - j) + b_to * j
  claim min(a_from, a_to) <= max(b_from, b_to) and min(b_from, b_to) <= max(a_from, a_to)
}

// The shared spot is on b's line, and its side of that line is a blend of the sides of a's ends.
proof fn ends_straddle(a: Segment, b: Segment, i: Int, j: Int, n: Int) {
  require meet_at(a, b, i, j, n)
  claim not a.is_to_one_side_of(b)

  prove b.side_of(a.from) * (n - i) + b.side_of(a.to) * i == 0

  a_blend_keeps_its_sign(b.side_of(a.from), b.side_of(a.to), i, n)
}

proof fn a_blend_keeps_its_sign(start: Int, end: Int, i: Int, n: Int) {
  require n > 0 and 0 <= i <= n
  claim if start > 0 and end > 0 { start * (n - i) + end * i > 0 }
  claim if start < 0 and end < 0 { start * (n - i) + end * i < 0 }
}

// Segments that touch either cross, or lie on one line with an end of one on the other.
proof fn find_the_spot(a: Segment, b: Segment) {
  require a.touches(b)
  claim meet(a, b)

  (start, end) = (b.side_of(a.from), b.side_of(a.to))
  if start != end {
    lines_cross(a, b)
    name_the_spot(a, b, start.abs(), a.side_of(b.from).abs(), (start - end).abs())
    return
  }

  an_end_overlaps(a, b)
  (a_size, b_size) = (max(blocks(a.from, a.to), 1), max(blocks(b.from, b.to), 1))
  if b.has(a.from) {
    a_point_is_a_spot(b, a.from)
    name_the_spot(a, b, 0, blocks(b.from, a.from), b_size)
  } else if b.has(a.to) {
    a_point_is_a_spot(b, a.to)
    name_the_spot(a, b, b_size, blocks(b.from, a.to), b_size)
  } else {
    a_point_is_a_spot(a, b.from)
    name_the_spot(a, b, blocks(a.from, b.from), 0, a_size)
  }
}

proof fn name_the_spot(a: Segment, b: Segment, i: Int, j: Int, n: Int) {
  require meet_at(a, b, i, j, n) and n <= 10_000_000
  claim meet(a, b)
}

proof fn lines_cross(a: Segment, b: Segment) {
  spec (start, end) = (b.side_of(a.from), b.side_of(a.to))

  require a.touches(b) and start != end

  claim meet_at(a, b, start.abs(), a.side_of(b.from).abs(), (start - end).abs())
}

// The distance by city blocks, which is a whole number.
spec fn blocks(a: Point, b: Point) -> Int { (a.x - b.x).abs() + (a.y - b.y).abs() }

spec fn Segment.has(self, point: Point) -> Bool {
  @side_of(point) == 0 and @is_boxed_with(Segment.dot(point))
}

proof fn an_end_overlaps(a: Segment, b: Segment) {
  require a.touches(b) and b.side_of(a.from) == b.side_of(a.to)
  claim b.has(a.from) or b.has(a.to) or a.has(b.from)
}

proof fn a_point_is_a_spot(a: Segment, point: Point) {
  require a.has(point)
  claim meet_at(a, Segment.dot(point), blocks(a.from, point), 0, max(blocks(a.from, a.to), 1))
}
