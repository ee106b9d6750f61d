// The streets of a sketch, as short straight pieces that join wherever they share an end. Drawing
// turns a wobbly stroke into such pieces. It makes a junction wherever streets meet, and where it
// goes over streets that are already there, it adds only what's missing between them.
import json { Json }
import ./geometry {
  Point, Segment, distance_rounding, near_is_surrounded, passes_within, segments_of, sheet_height,
  sheet_width,
}
import ./graph { Graph }
import ./stroke

part merging
part proofs/streets

pub const piece_length = 16.0

// A stroke that's this close to a street is on it. That has to be less than a piece's length, or a
// stroke would be on the piece that it had just laid.
const street_reach = 12.0

// A stroke that's this close to streets all the way is a tracing. A junction is rounded to the
// grid, and can bend a street just out of `street_reach` of the very stroke that made it.
const tracing_reach = 14.0

// A dead end that's this close to a street was meant to meet it.
pub const end_reach = 26.0

// A break is bridged at its narrowest only if that's this close to the stroke.
const bridge_reach = 16.0

// Streets that have a junction this close to where they meet don't need another. No search for
// pieces goes farther than this.
const junction_reach = 48

// A stroke that stays on a street for more points than this is following it, and not crossing it.
const longest_crossing = 3

// A junction this close to the end of a piece is moved there, to save making a sliver.
const sliver_length = 3.0

// This has to be more than `end_reach`.
const square_size = 32

// Nearly every stroke needs one pass, and another to show that it's done.
const most_passes = 20

pub type Streets { pub readonly pieces: Set<Segment> }
  // A set has each piece once, and this keeps it from having one both ways round.
  claim every piece in @pieces { is_forward(piece) }
  // Only the eraser ever parts two corners that were joined.
  claim every method except [erase] { keeps_joined(old self, self) }

pub Streets is Json

fn is_forward(piece: Segment) -> Bool {
  piece.from.x < piece.to.x or (piece.from.x == piece.to.x and piece.from.y < piece.to.y)
}

// The piece between two corners, the way round that it's kept.
pub fn forward(from: Point, to: Point) -> Segment {
  piece = Segment { from, to }
  if is_forward(piece) { piece } else { piece.reversed() }
}

// No piece leads from one of these points to a point that isn't among them.
spec fn is_island(streets: Streets, points: Set<Point>) -> Bool {
  every piece in streets.pieces { points.has(piece.from) == points.has(piece.to) }
}

// Two corners are joined just when no island has one without the other. So if every island was one
// before, then all that was joined still is.
pub spec fn keeps_joined(before: Streets, after: Streets) -> Bool {
  every points: Set<Point> {
    if is_island(after, points) { is_island(before, points) }
  }
}

spec fn are_joined_to(streets: Streets, corners: Set<Point>, start: Point) -> Bool {
  every points: Set<Point> {
    if is_island(streets, points) {
      every corner in corners { points.has(corner) == points.has(start) }
    }
  }
}

// The corners are `start` and all that are joined to it, and no others.
pub spec fn Streets.is_island_of(self, corners: Set<Point>, start: Point) -> Bool {
  corners.has(start) and is_island(self, corners) and are_joined_to(self, corners, start)
}

// Drawing adds nothing that's farther than this, across or down, from a stretch of the stroke.
const stroke_reach = 75

// A stretch is at most four steps long, since a crossing is laid straight.
spec fn is_stretch(points: [Point], stretch: Segment) -> Bool {
  any first in 0..points.size {
    any last in first..min(first + 5, points.size) {
      stretch == Segment { from: points[first], to: points[last] }
    }
  }
}

spec fn is_beside(points: [Point], from: Point, to: Point) -> Bool {
  any stretch: Segment {
    is_stretch(points, stretch)
      and stretch.surrounds(from, stroke_reach)
      and stretch.surrounds(to, stroke_reach)
  }
}

spec fn is_part_of(streets: Streets, piece: Segment) -> Bool {
  any other in streets.pieces {
    other.surrounds(piece.from, 0) and other.surrounds(piece.to, 0)
  }
}

// Each new piece is beside the stroke, or else is part of an old one that was cut beside it.
spec fn adds_only_along(before: Streets, after: Streets, points: [Point]) -> Bool {
  opaque
  every piece in after.pieces {
    before.pieces.has(piece)
      or is_beside(points, piece.from, piece.to)
      or (is_part_of(before, piece)
        and (is_beside(points, piece.from, piece.from) or is_beside(points, piece.to, piece.to)))
  }
}

pub fn Streets.new() -> Streets { Streets { pieces: Set() } }

pub fn Streets.draw(edit self, line: [Point]) {
  // It adds street only beside the stroke.
  claim adds_only_along(old self, self, stroke.evened(line, piece_length))

  // Drawing the same stroke again would add nothing.
  claim after_pass(self, stroke.evened(line, piece_length)) == self

  points = stroke.evened(line, piece_length)
  self = settled(self, streets => after_pass(streets, points))
}

// What one pass adds can give the next something to mend or join, so it goes on until a pass
// changes nothing.
fn settled(take streets: Streets, pass: fn(Streets) -> Streets) -> Streets {
  for _ in 0..most_passes {
    next = pass(streets)
    if next == streets { return streets }
    streets = next
  }

  panic("streets settle in a few passes")
}

fn after_pass(streets: Streets, points: [Point]) -> Streets {
  claim keeps_joined(streets, result) and adds_only_along(streets, result, points)

  var next = copy streets
  if points.is_empty() { return next }
  if points.any(point => next.piece_near(point, tracing_reach) is none) { next.lay_along(points) }
  next.mend_along(points)
  next.join_along(points)
  next
}

// Rubs out every piece that comes within `radius` of the point.
pub fn Streets.erase(edit self, point: Point, radius: F64) {
  // It adds nothing, so it never makes a junction.
  claim every piece in @pieces { (old @pieces).has(piece) }

  // It takes the pieces that are in its reach, and no others.
  claim every piece in old @pieces { @pieces.has(piece) == (piece.distance_to(point) > radius) }

  // Measured exactly, it takes all that's a unit inside its reach, and nothing that's a unit
  // outside.
  claim every piece in old @pieces {
    every reach in 0..=sheet_width {
      if @pieces.has(piece) {
        if radius >= F64(reach + 1) { not passes_within(piece, point, reach) }
      } else {
        if radius <= F64(reach) { passes_within(piece, point, reach + 1) }
      }
    }
  } by {
    geometry.distance_is_true(piece, point, reach)
  }

  @pieces.retain(piece => piece.distance_to(point) > radius)
}

// A point, and every corner that the streets lead to from it.
pub fn Streets.island_of(self, start: Point) -> Set<Point> {
  claim @is_island_of(result, start)

  var island = Set.of([start]), pieces = @pieces.keys()
  loop {
    invariant are_joined_to(self, island, start)
    invariant every piece in pieces { @pieces.has(piece) }
    invariant every piece in @pieces { pieces.has(piece) }

    var has_grown = false
    for at, piece in pieces {
      invariant has_grown
        or every done in pieces[..at] { island.has(done.from) == island.has(done.to) }

      if island.has(piece.from) != island.has(piece.to) {
        island.add(piece.from)
        island.add(piece.to)
        has_grown = true
      }
    }

    if not has_grown { return island }

    // A street's pieces are mostly in order, so one pass follows it in one direction or the other.
    pieces.reverse()
  }
}

// Lays the parts of a stroke that aren't on a street already.
fn Streets.lay_along(edit self, points: [Point]) {
  claim adds_only_along(old self, self, points)

  var pen: Point? = none, at = 0

  // The pen is beside this point of the stroke.
  spec var anchor = 0
  while at < points.size {
    invariant if pen is some(from) {
      0 <= anchor < at <= points.size
        and Segment.dot(points[anchor]).surrounds(from, junction_reach)
        and (anchor == at - 1 or (anchor >= at - 4 and @count_on_street(points[at..]) == 0))
    }

    proof begin_stretch(old self, self, points, if pen is none { at } else { anchor }, at)
    run = @count_on_street(points[at..])
    after = points.get(at + run)
    if run == 0 {
      if pen is some(from) { @lay(from, points[at]) }
      pen = points[at]
      spec anchor = at
    } else if not @is_crossing(pen, points[at..at + run], after) {
      if pen is some(from) { @lay(from, @junction_near(points[at], from)) }
      spec anchor = at + run - 1
      proof begin_stretch(old self, self, points, anchor, anchor)
      pen = if after is some(to) { @junction_near(points[at + run - 1], to) } else { none }
    }

    at += max(run, 1)
  }
}

// Follows a stroke along the streets that are under it, and bridges each break in them. `way` has
// every piece that the pen could be on, so that wavering between two streets doesn't join them.
fn Streets.mend_along(edit self, points: [Point]) {
  claim adds_only_along(old self, self, points)

  var way = @pieces_near(points[0], street_reach)
  if way.is_empty() { way = @pieces_near(points[0], tracing_reach) }
  for at, step in segments_of(points) {
    invariant adds_only_along(old self, self, points)

    proof begin_stretch(old self, self, points, at, at + 1)

    nearby = @pieces_around(step)
    behind = joined_to(way, nearby, step, end_reach)
    way = near(behind, step.to, street_reach)
    if way.is_empty() and near(nearby, step.to, end_reach).first() is some(next) {
      if not behind.has(next) {
        @bridge(behind, joined_to([next], nearby, step, end_reach), step)
      }

      way = [@piece_near(step.to, end_reach) else next]
    }
  }
}

// Joins two sets of pieces across the narrowest gap between them, if that's beside a step of the
// stroke, and otherwise where the pen is. A bridge that's farther off would leave the break there
// for the next stroke to bridge again.
fn Streets.bridge(edit self, behind: [Segment], ahead: [Segment], step: Segment) {
  claim adds_only_within(old self, self, step, junction_reach + most_moved)

  brink = closest(behind, step.to) else return
  landing = closest(ahead, brink.point) else return
  start = closest(behind, landing.point) else return
  end = landing.piece.closest_to(start.point)
  proof near_is_surrounded(step.closest_to(start.point), start.point, whole(bridge_reach))
  proof near_is_surrounded(step.closest_to(end), end, whole(bridge_reach))
  proof near_is_surrounded(step.closest_to(brink.point), brink.point, junction_reach)
  if step.distance_to(start.point) <= bridge_reach and step.distance_to(end) <= bridge_reach {
    @lay(@split(start.piece, start.point), @split(landing.piece, end))
  } else if closest(ahead, step.to) is some(beyond)
      and step.distance_to(brink.point) <= F64(junction_reach)
      and step.distance_to(beyond.point) <= F64(junction_reach) {
    proof near_is_surrounded(step.closest_to(beyond.point), beyond.point, junction_reach)
    @lay(@split(brink.piece, brink.point), @split(beyond.piece, beyond.point))
  }
}

// Joins each corner that a stroke passes to the streets that it meets. The stroke's own corners
// are treated like the others, so it doesn't matter which street came first.
fn Streets.join_along(edit self, points: [Point]) {
  claim adds_only_along(old self, self, points)

  steps = segments_of(points)
  for corner, count in @corners_around(steps) {
    passing = near(steps, corner, end_reach).first() else continue
    spec at = steps.find(passing) else 0
    proof begin_stretch(old self, self, points, at, at + 1)
    proof near_is_surrounded(passing.closest_to(corner), corner, whole(end_reach))
    proof met_is_close(passing.closest_to(corner), street_reach, corner, end_reach)
    nearby = @pieces_around(Segment.dot(corner))
    var met = near(nearby, corner, reach_from(count))
    if count == 1 {
      // A stroke over an old street lays nothing, but can close a dead end's gap by passing or
      // stopping in it.
      met += near(nearby, passing.closest_to(corner), street_reach)
      for tip in [points[0], points[points.size - 1]] {
        invariant every piece in met { piece.distance_to(corner) <= F64(longest_link) }

        proof met_is_close(tip, end_reach, corner, street_reach)
        if tip.distance_to(corner) <= street_reach { met += near(nearby, tip, end_reach) }
      }
    }

    @join(corner, met, nearby)
  }
}

// How far a corner reaches for a street, when this many pieces end there. A dead end reaches out,
// and any other corner has to be on the street.
fn reach_from(piece_count: Int) -> F64 {
  if piece_count == 1 { end_reach } else { street_reach }
}

// Links a corner to each piece that it has `met`, unless they're joined close by.
fn Streets.join(edit self, corner: Point, met: [Segment], nearby: [Segment]) {
  proved require every piece in met { piece.distance_to(corner) <= F64(longest_link) }
  claim adds_only_within(old self, self, Segment.dot(corner), longest_link + most_moved)

  if met.all(piece => piece.ends_at(corner)) { return }
  dot = Segment.dot(corner)
  var joined = joined_to([dot], nearby, dot, F64(junction_reach))
  for piece in met {
    // A piece that's gone was split by an earlier link, which joined it.
    if joined.has(piece) or not @pieces.has(piece) { continue }
    @link(corner, piece)
    joined = joined_to([dot], @pieces_around(dot), dot, F64(junction_reach))
  }
}

// Lays the shortest street from a corner to a piece.
fn Streets.link(edit self, corner: Point, piece: Segment) {
  proved require piece.distance_to(corner) <= F64(longest_link)
  claim adds_only_within(old self, self, Segment.dot(corner), longest_link + most_moved)

  proof near_is_surrounded(piece.closest_to(corner), corner, longest_link)
  @lay(corner, @split(piece, piece.closest_to(corner)))
}

// How many pieces end at each corner that may be within `end_reach` of a step. The sheet is cut
// into squares, so that most corners are ruled out at a glance.
fn Streets.corners_around(self, steps: [Segment]) -> Map<Point, Int> {
  var is_passed = [[false; sheet_height / square_size + 1]; sheet_width / square_size + 1]
  for step in steps {
    for column in squares_around(step.from.x, step.to.x, sheet_width) {
      for row in squares_around(step.from.y, step.to.y, sheet_height) {
        is_passed[column][row] = true
      }
    }
  }

  var counts = Map<Point, Int>()
  for piece in @pieces {
    for end in [piece.from, piece.to] {
      if is_passed[end.x / square_size][end.y / square_size] { counts.get_or_insert(end, 0) += 1 }
    }
  }

  counts
}

// The rows or columns of squares from one coordinate to another, and one more on each side.
fn squares_around(from: Int, to: Int, edge: Int) -> List<Int> {
  first = max(min(from, to) / square_size - 1, 0)
  last = min(max(from, to) / square_size + 1, edge / square_size)
  List.filled_by(last - first + 1, i => first + i)
}

// `start`, and the `nearby` pieces that it leads to by way of corners within `reach` of a line.
fn joined_to(start: [Segment], nearby: [Segment], line: Segment, reach: F64) -> List<Segment> {
  var joined: List<Segment> = start, at = 0
  while at < joined.size {
    for end in [joined[at].from, joined[at].to] {
      if line.distance_to(end) <= reach {
        joined += nearby.filter(piece => piece.ends_at(end) and not joined.has(piece))
      }
    }

    at += 1
  }

  joined
}

// Every search starts here, so most pieces are ruled out by their x alone, as they all run forward.
fn Streets.pieces_around(self, line: Segment) -> List<Segment> {
  west = min(line.from.x, line.to.x) - junction_reach
  east = max(line.from.x, line.to.x) + junction_reach
  var found = List<Segment>()
  for piece in @pieces {
    if piece.to.x < west or piece.from.x > east { continue }
    if piece.is_boxed_with(line, margin: junction_reach) { found.push(piece) }
  }

  found
}

fn Streets.pieces_near(self, point: Point, reach: F64) -> List<Segment> {
  near(@pieces_around(Segment.dot(point)), point, reach)
}

fn Streets.piece_near(self, point: Point, reach: F64) -> Segment? {
  claim if result is some(piece) { piece.distance_to(point) <= reach }

  @pieces_near(point, reach).first()
}

// The lines that come within `reach` of a point, from the nearest on.
fn near(lines: [Segment], point: Point, reach: F64) -> List<Segment> {
  claim every line in result { lines.has(line) and line.distance_to(point) <= reach }

  dot = Segment.dot(point)
  lines
    .filter(it => it.is_boxed_with(dot, margin: junction_reach) and it.distance_to(point) <= reach)
    .sorted_by(it => it.distance_to(point))
}

// A point on a piece.
data Foothold { piece: Segment, point: Point }

// The piece that's closest to a point, and the place on it that is.
fn closest(pieces: [Segment], point: Point) -> Foothold? {
  claim if result is some(it) { it.piece.surrounds(it.point, 0) }

  piece = try pieces.min_by(it => it.distance_to(point))
  Foothold { piece, point: piece.closest_to(point) }
}

// How many of the points, from the first on, are on a street.
fn Streets.count_on_street(self, points: [Point]) -> Size {
  points.find_where(point => @piece_near(point, street_reach) is none) else points.size
}

// Whether a stroke that's on a street for a `run` of points is only going across it, or past its
// end. If so it's laid straight through, and that line must still meet the street.
fn Streets.is_crossing(self, before: Point?, run: [Point], after: Point?) -> Bool {
  (some(from), some(to)) = (before, after) else return false
  line = Segment { from, to }
  run.size <= longest_crossing
    and run
      .filter_map(point => @piece_near(point, street_reach))
      .all(piece => piece.gap_to(line) <= street_reach and not piece.is_alongside(line))
}

// Makes a junction on the street that a point is on, for a line to `outside`. If that lies beyond
// the street's dead end, the line starts from there, and so doesn't overlap the street.
fn Streets.junction_near(edit self, point: Point, outside: Point) -> Point {
  claim adds_only_within(old self, self, Segment.dot(point), whole(end_reach))
  claim Segment.dot(point).surrounds(result, junction_reach)

  piece = @piece_near(point, end_reach) else return point
  end = piece.closest_to(outside)
  proof near_is_surrounded(piece.closest_to(point), point, whole(end_reach))
  is_dead_end = piece.ends_at(end) and @pieces.count(it => it.ends_at(end)) == 1
  if is_dead_end and end.distance_to(point) <= F64(junction_reach) { return end }
  @split(piece, piece.closest_to(point))
}

// Cuts a piece in two at a point, and returns the junction.
fn Streets.split(edit self, piece: Segment, point: Point) -> Point {
  proved require piece.surrounds(point, 0)
  claim adds_only_within(old self, self, Segment.dot(point), 0)
  claim Segment.dot(point).surrounds(result, whole(sliver_length))

  proof near_is_surrounded(point, piece.from, whole(sliver_length))
  proof near_is_surrounded(point, piece.to, whole(sliver_length))
  if point.distance_to(piece.from) <= sliver_length { return piece.from }
  if point.distance_to(piece.to) <= sliver_length { return piece.to }
  spec before = self

  // A piece that's gone isn't brought back as two.
  if not @pieces.swap_remove(piece) { return point }
  @add(piece.from, point)
  @add(point, piece.to)
  proof splitting_adds_within(before, self, piece, point)
  point
}

// Lays a street between two points, with a junction at each street that it crosses.
pub fn Streets.lay(edit self, from: Point, to: Point) {
  claim adds_only_within(old self, self, Segment { from, to }, whole(sliver_length))

  line = Segment { from, to }
  crossings = @pieces_around(line).filter_map(piece => (piece, try piece.crossing(line)))
  var pen = from
  for (piece, point) in crossings.sorted_by(((_, point)) => from.distance_to(point)) {
    invariant adds_only_within(old self, self, line, whole(sliver_length))
      and line.surrounds(pen, whole(sliver_length))

    junction = @split(piece, point)
    @add(pen, junction)
    pen = junction
  }

  @add(pen, to)
}

fn Streets.add(edit self, from: Point, to: Point) {
  claim adds_only_within(old self, self, Segment { from, to }, 0)

  claim every piece in @pieces { (old @pieces).has(piece) or joins(piece, from, to) }

  if from != to { @pieces.add(forward(from, to)) }
}
