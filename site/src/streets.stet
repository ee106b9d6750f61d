// The streets of a sketch, as short straight pieces that join wherever they share an end. Drawing
// turns a wobbly stroke into such pieces. It makes a junction at each crossing, and leaves out
// whatever goes over a street that's already there.
import json { Json }
import ./geometry { Point, Segment }
import ./stroke

const piece_length = 16.0

// A stroke that's this close to a street is on it. That has to be less than a piece's length, or a
// stroke would be on the piece that it had just laid.
const street_reach = 12.0

// A stroke that stops this close to a street was meant to meet it.
const end_reach = 26.0

// A stroke that stays on a street for more points than this is following it, and not crossing it.
const longest_crossing = 3

// A junction this close to the end of a piece is moved there, to save making a sliver.
const sliver_length = 3.0

pub type Streets { pub readonly pieces: Set<Segment> }
  // A set has each piece once, and this keeps it from having one both ways round.
  claim every piece in @pieces { is_forward(piece) }

pub Streets is Json

fn is_forward(piece: Segment) -> Bool {
  piece.from.x < piece.to.x or (piece.from.x == piece.to.x and piece.from.y < piece.to.y)
}

pub fn Streets.new() -> Streets { Streets { pieces: Set() } }

pub fn Streets.draw(edit self, line: [Point]) {
  points = @with_ends_joined(stroke.evened(line, piece_length))
  var pen: Point? = none, at = 0
  while at < points.size {
    run = @count_on_street(points[at..])
    if run == 0 {
      if pen is some(from) { @lay(from, points[at]) }
      pen = points[at]
    } else if not @is_crossing(pen, run, points.get(at + run)) {
      if pen is some(from) { @lay(from, @junction_near(points[at])) }
      pen = if at + run < points.size { @junction_near(points[at + run - 1]) } else { none }
    }

    at += max(run, 1)
  }
}

// Rubs out every piece that comes within `radius` of the point.
pub fn Streets.erase(edit self, point: Point, radius: F64) {
  @pieces.retain(piece => piece.distance_to(point) > radius)
}

fn Streets.piece_near(self, point: Point, reach: F64) -> Segment? {
  spot = Segment { from: point, to: point }
  nearby = @pieces.filter(piece => piece.is_boxed_with(spot, margin: 32)).into_list()
  nearest = try nearby.min_by(piece => piece.distance_to(point))
  if nearest.distance_to(point) <= reach { nearest } else { none }
}

// How many of the points, from the first on, are on a street.
fn Streets.count_on_street(self, points: [Point]) -> Size {
  points.find_where(point => @piece_near(point, street_reach) is none) else points.size
}

// Whether a stroke that's on a street for `run` points is only going across it.
fn Streets.is_crossing(self, before: Point?, run: Size, after: Point?) -> Bool {
  (some(from), some(to)) = (before, after) else return false
  run <= longest_crossing and @pieces.any(piece => piece.crossing(Segment { from, to }) is not none)
}

fn Streets.with_ends_joined(self, points: [Point]) -> List<Point> {
  @with_start_joined(@with_start_joined(points).reversed()).reversed()
}

// Carries a stroke's start on to a street that it just fails to reach.
fn Streets.with_start_joined(self, points: [Point]) -> List<Point> {
  start = points.first() else return []
  has_met_one = points[..min(3, points.size)].any(it => @piece_near(it, street_reach) is not none)
  if not has_met_one and @piece_near(start, end_reach) is some(piece) {
    return [piece.closest_to(start)] + points
  }

  points
}

// Makes a junction on the street that a point is on.
fn Streets.junction_near(edit self, point: Point) -> Point {
  piece = @piece_near(point, end_reach) else return point
  @split(piece, piece.closest_to(point))
}

// Cuts a piece in two at a point, and returns the junction.
fn Streets.split(edit self, piece: Segment, point: Point) -> Point {
  if point.distance_to(piece.from) <= sliver_length { return piece.from }
  if point.distance_to(piece.to) <= sliver_length { return piece.to }
  @pieces.swap_remove(piece)
  @add(piece.from, point)
  @add(point, piece.to)
  point
}

// Lays a street between two points, with a junction at each street that it crosses.
fn Streets.lay(edit self, from: Point, to: Point) {
  line = Segment { from, to }
  crossings = @pieces.filter_map(piece => (piece, try piece.crossing(line)))
  var pen = from
  for (piece, point) in crossings.sorted_by(((_, point)) => from.distance_to(point)) {
    junction = @split(piece, point)
    @add(pen, junction)
    pen = junction
  }

  @add(pen, to)
}

fn Streets.add(edit self, from: Point, to: Point) {
  piece = Segment { from, to }
  if from != to {
    @pieces.add(if is_forward(piece) { piece } else { piece.reversed() })
  }
}
