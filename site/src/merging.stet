// Adding another map's streets to these. They aren't drawn again as strokes, which would move their
// corners and close their gaps. Each piece comes over as it is, unless it's on one that's here.
part of streets

// A junction is rounded to the grid, which can move a street this far.
const rounding = 1.5

// How their streets lie on ours.
data Fit {
  ours: Streets,
  // Our pieces that they have in the very same spot, though junctions may cut them differently.
  copied: Set<Segment>,
  // For each of their corners that's on one of our streets, the spot that stands for it.
  footholds: Map<Point, Foothold> = Map(),
}

pub fn Streets.merge(edit self, theirs: Streets) {
  // Merging the same streets again would add nothing.
  claim after_merging(self, theirs) == self

  self = settled(self, ours => after_merging(ours, theirs))
}

fn after_merging(ours: Streets, theirs: Streets) -> Streets {
  claim keeps_joined(ours, result)

  fit = Fit.of(ours, theirs)
  missing = theirs.pieces.keys().filter(piece => not fit.covers(piece))
  var next = copy ours, laid = List<Segment>(), meeting = List<Segment>()
  for piece in missing {
    if fit.footholds.has(piece.from)
        or fit.footholds.has(piece.to)
        or ours.pieces_around(piece).any(it => it.touches(piece)) {
      meeting.push(piece)
    } else {
      next.add(piece.from, piece.to)
      laid.push(piece)
    }
  }

  for piece in meeting {
    from = next.start_of(piece, fit)
    to = next.start_of(piece.reversed(), fit)
    next.lay(from, to)
    laid.push(Segment { from, to })
  }

  if not laid.is_empty() { next.join_maps(ours, theirs, laid) }
  next
}

// A street of theirs that runs along one of these is on it for as long as it stays in reach. One
// that only crosses keeps its corners, but for any that would make a sliver.
fn Fit.of(ours: Streets, theirs: Streets) -> Fit {
  fit = Fit { ours, copied: ours.pieces.filter(piece => theirs.has_copy_of(piece)) }
  neighbors = Graph.of(theirs.pieces).neighbors
  var footholds = Map<Point, Foothold>(), tracing = Set<Point>()
  for corner, onward in neighbors {
    under = fit.pieces_under(corner, tracing_reach)
    footholds[corner] = closest(under, corner) else continue
    if onward.any(to => under.any(it => runs_along(Segment { from: corner, to }, it))) {
      tracing.add(corner)
    }
  }

  var at = 0
  while at < tracing.size {
    tracing.extend(neighbors[tracing.key_at(at)].filter(corner => footholds.has(corner)))
    at += 1
  }

  footholds.retain(
    (corner, it) => tracing.has(corner) or corner.distance_to(it.point) <= sliver_length
  )

  Fit { ..fit, footholds }
}

fn Streets.has_copy_of(self, piece: Segment) -> Bool {
  @pieces.has(piece)
    or [piece.from, piece.point_at(0.5), piece.to].all(it => @piece_near(it, rounding) is not none)
}

// Our pieces that a point of theirs may be on. If they have that very piece too, then what's only
// beside it is another street.
fn Fit.pieces_under(self, point: Point, reach: F64) -> List<Segment> {
  @ours.pieces_near(point, reach)
    .filter(piece => not @copied.has(piece) or piece.distance_to(point) <= sliver_length)
}

// Whether the two lie side by side for some of their length, and not just end to end.
fn runs_along(piece: Segment, other: Segment) -> Bool {
  piece.is_alongside(other)
    and other.closest_to(piece.from) != other.closest_to(piece.to)
    and piece.gap_to(other) <= tracing_reach
}

// Whether our streets already lead from one end of a piece to the other, close beside it.
fn Fit.covers(self, piece: Segment) -> Bool {
  if @ours.pieces.has(piece) { return true }
  (some(from), some(to)) = (@footholds.get(piece.from), @footholds.get(piece.to)) else return false
  way = @ours.way_beside(piece, from)
  middle = piece.point_at(0.5)

  // A long piece is no short cut across a corner, and its junctions may have bent it onto a copy.
  is_long = piece.length() > F64(junction_reach)
  under = if is_long {
    near(way, middle, bridge_reach)
  } else {
    @pieces_under(middle, bridge_reach)
  }

  way.has(to.piece) and under.any(it => way.has(it))
}

// The pieces that a foothold leads to, without going far from a step.
fn Streets.way_beside(self, step: Segment, start: Foothold) -> List<Segment> {
  joined_to([start.piece], @pieces_around(step), step, F64(junction_reach))
}

// Where a step of theirs is laid from. One that starts on our streets gets a junction there, or
// where the street under it ends or turns away, so that it doesn't overlap that.
fn Streets.start_of(edit self, step: Segment, fit: Fit) -> Point {
  start = fit.footholds.get(step.from) else return step.from
  under = fit.ours.way_beside(step, start).filter(piece => runs_along(step, piece))
  last = closest(under, step.to) else start
  ends_under_step = last.piece.ends_at(last.point) and step.distance_to(last.point) <= tracing_reach
  spot = if ends_under_step { last.point } else { start.point }
  @junction_near(spot, spot)
}

// Joins what's been `laid` of theirs to ours, and neither to itself. A dead end doesn't reach out
// to a street that's on both maps, or from one, since whoever has that gap has chosen to leave it.
fn Streets.join_maps(edit self, ours: Streets, theirs: Streets, laid: [Segment]) {
  fit_on_theirs = Fit.of(theirs, ours)
  shared = ours.pieces.filter(piece => fit_on_theirs.covers(piece))
  for corner in Set.of(laid.flat_map(line => [line.from, line.to])) {
    in_reach = ours.pieces_near(corner, end_reach)
    overlapped = near(in_reach, corner, street_reach)
    @join_to(corner, overlapped + in_reach.filter(piece => not shared.has(piece)))
  }

  for piece in ours.pieces {
    reach = if shared.has(piece) { street_reach } else { end_reach }
    for corner in [piece.from, piece.to] { @join_to(corner, near(laid, corner, reach)) }
  }
}

// Joins a corner to any of the lines that it meets. Junctions may have cut those into other pieces.
fn Streets.join_to(edit self, corner: Point, lines: [Segment]) {
  if lines.is_empty() { return }
  nearby = @pieces_around(Segment.dot(corner))
  met = near(nearby, corner, reach_from(nearby.count(piece => piece.ends_at(corner))))
    .filter(piece => lines.any(line => line.distance_to(piece.closest_to(corner)) <= sliver_length))
  @join(corner, met, nearby)
}
