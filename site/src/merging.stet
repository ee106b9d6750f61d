// Adding another map's streets to these. They aren't drawn again as strokes, which would move their
// corners and close their gaps. Each piece comes over as it is, unless it's on one that's here.
part of streets

// For each of their corners that's on one of these streets, the spot that stands for it.
type Footholds = Map<Point, Foothold>

// Like a stroke, it's gone over until that changes nothing.
pub fn Streets.merge(edit self, theirs: Streets) {
  // Merging the same streets again would add nothing.
  claim after_merging(self, theirs) == self

  for _ in 0..most_passes {
    next = after_merging(self, theirs)
    if next == self { return }
    self = next
  }

  panic("a merge settles in a few passes")
}

fn after_merging(ours: Streets, theirs: Streets) -> Streets {
  claim keeps_joined(ours, result)

  footholds = ours.footholds_for(theirs)
  missing = theirs.pieces.keys().filter(piece => not ours.covers(piece, footholds))
  var next = copy ours, laid = List<Segment>(), meeting = List<Segment>()
  for piece in missing {
    if footholds.has(piece.from)
        or footholds.has(piece.to)
        or ours.pieces_around(piece).any(it => it.touches(piece)) {
      meeting.push(piece)
    } else {
      next.add(piece.from, piece.to)
      laid.push(piece)
    }
  }

  for piece in meeting {
    from = next.start_of(piece, ours, footholds)
    to = next.start_of(piece.reversed(), ours, footholds)
    next.lay(from, to)
    laid.push(Segment { from, to })
  }

  if not laid.is_empty() { next.join_maps(ours, theirs, laid) }
  next
}

// A street of theirs that runs along one of these is on it for as long as it stays in reach. One
// that only crosses keeps its corners, but for any that would make a sliver.
fn Streets.footholds_for(self, theirs: Streets) -> Footholds {
  neighbors = ways.neighbors_in(theirs.pieces)
  var in_reach = Footholds(), tracing = Set<Point>()
  for corner, onward in neighbors {
    under = @pieces_near(corner, tracing_reach)
    in_reach[corner] = closest(under, corner) else continue
    if onward.any(to => under.any(it => runs_along(Segment { from: corner, to }, it))) {
      tracing.add(corner)
    }
  }

  var at = 0
  while at < tracing.size {
    tracing.extend(neighbors[tracing.key_at(at)].filter(corner => in_reach.has(corner)))
    at += 1
  }

  in_reach.retain(
    (corner, it) => tracing.has(corner) or corner.distance_to(it.point) <= sliver_length
  )

  in_reach
}

// Whether the two lie side by side for some of their length, and not just end to end.
fn runs_along(piece: Segment, other: Segment) -> Bool {
  piece.is_alongside(other)
    and other.closest_to(piece.from) != other.closest_to(piece.to)
    and piece.gap_to(other) <= tracing_reach
}

// Whether these streets already lead from one end of a piece to the other, close beside it.
fn Streets.covers(self, piece: Segment, footholds: Footholds) -> Bool {
  if @pieces.has(piece) { return true }
  (some(from), some(to)) = (footholds.get(piece.from), footholds.get(piece.to)) else return false
  way = @way_beside(piece, from)
  way.has(to.piece) and way.any(it => it.distance_to(piece.point_at(0.5)) <= bridge_reach)
}

// The pieces that a foothold leads to, without going far from a step.
fn Streets.way_beside(self, step: Segment, start: Foothold) -> List<Segment> {
  joined_to([start.piece], @pieces_around(step), step, F64(junction_reach))
}

// Where a step of theirs is laid from. One that starts on our streets gets a junction there, or
// where the street under it ends or turns away, so that it doesn't overlap that.
fn Streets.start_of(edit self, step: Segment, ours: Streets, footholds: Footholds) -> Point {
  start = footholds.get(step.from) else return step.from
  under = ours.way_beside(step, start).filter(piece => runs_along(step, piece))
  last = closest(under, step.to) else start
  spot = if last.piece.ends_at(last.point) { last.point } else { start.point }
  @junction_near(spot, spot)
}

// Joins what's been `laid` of theirs to ours, and neither to itself. A dead end doesn't reach out
// to a street that's on both maps, or from one, since whoever has that gap has chosen to leave it.
fn Streets.join_maps(edit self, ours: Streets, theirs: Streets, laid: [Segment]) {
  footholds = theirs.footholds_for(ours)
  shared = ours.pieces.filter(piece => theirs.covers(piece, footholds))
  for corner in Set.of(laid.flat_map(line => [line.from, line.to])) {
    in_reach = ours.pieces_near(corner, end_reach)
    overlapped = near(in_reach, corner, street_reach)
    @join_to(corner, overlapped + in_reach.filter(piece => not shared.has(piece)))
  }

  for piece in ours.pieces {
    reach = if shared.has(piece) { street_reach } else { end_reach }
    for corner in [piece.from, piece.to] { @join_to(corner, near(laid, corner, reach)) }
  }
}

// Joins a corner to any of the lines that it meets. Junctions may have cut those into other pieces.
fn Streets.join_to(edit self, corner: Point, lines: [Segment]) {
  if lines.is_empty() { return }
  nearby = @pieces_around(Segment.dot(corner))
  is_dead_end = nearby.count(piece => piece.ends_at(corner)) == 1
  met = near(nearby, corner, if is_dead_end { end_reach } else { street_reach })
    .filter(piece => lines.any(line => line.distance_to(piece.closest_to(corner)) <= sliver_length))
  @join(corner, met, nearby)
}
