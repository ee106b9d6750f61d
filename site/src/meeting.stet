// Ends of main road that are drawn close together meet, as if they had been drawn to one spot. Any
// ordinary street that was left between them would be a way across.
part of roads

// An end of the main road that has this position in the sketch.
data End { road: Size, pen: Point, corner: Point }

// Takes a new road from one of its tips to each end that's in reach, which may be its own other
// one.
fn meet_ends_near(edit sketch: Sketch, road: Size, tip: Tip) {
  own = end_at(tip, road, sketch) else panic("a new road has a piece")
  others = ends_near([own.pen, own.corner], sketch)
  link(edit sketch, own, others)
  for other in others {
    trim(edit sketch, own, other)
    trim(edit sketch, other, own)
  }
}

fn tip_on(piece: Segment, pen: Point) -> Tip {
  is_from_nearer = piece.from.square_distance_to(pen) <= piece.to.square_distance_to(pen)
  Tip { pen, corner: if is_from_nearer { piece.from } else { piece.to } }
}

fn end_at(tip: Tip, road: Size, sketch: Sketch) -> End? {
  End { road, pen: tip.pen, corner: try ways.end_by(tip.corner, sketch.main_roads[road].pieces) }
}

// An end counts as being both where the pen left it and where it shows.
fn ends_near(spots: [Point], sketch: Sketch) -> List<End> {
  var ends = List<End>()
  for index, road in sketch.main_roads {
    shown = ways.ends_of(road.pieces).map(corner => Tip { pen: corner, corner })
    ends += (road.tips + shown)
      .filter(tip => ways.is_within(tip.pen, spots, end_reach))
      .filter_map(tip => end_at(tip, index, sketch))
  }

  ends
}

// The new road takes the way to each of the other ends, but doesn't run on along that end's road,
// which would then need both ages there.
fn link(edit sketch: Sketch, own: End, others: [End]) {
  var overlap = List<Segment>()
  for other in others {
    way = way_between(edit sketch, own, other)
    sketch.main_roads[own.road].pieces.extend(way)
    overlap += on_both(way, own, other, sketch)
  }

  edit pieces = sketch.main_roads[own.road].pieces
  while pieces.size > 1 {
    ends = ways.ends_of(pieces)
    last = overlap.first_where(it => pieces.has(it) and ends.any(end => it.ends_at(end))) else break
    pieces.swap_remove(last)
  }
}

// It keeps to the two roads if it can, or else to streets. If they go a long way round, it's laid.
fn way_between(edit sketch: Sketch, own: End, other: End) -> List<Segment> {
  (from, to) = (own.corner, other.corner)
  longest = from.distance_to(to) + end_reach
  for pieces in [pieces_of([own.road, other.road], sketch), sketch.streets.pieces] {
    if ways.between(from, to, Graph.of(pieces), longest: longest) is some(way) { return way }
  }

  sketch.streets.lay(from, to)
  keep_whole(edit sketch)
  ways.between(from, to, Graph.of(sketch.streets.pieces)) else panic("they've been joined")
}

// Where a road overshoots the one that it meets, the spur is left as ordinary street, as at a sharp
// bend. It stays if it meets a third road, or is all of one.
fn trim(edit sketch: Sketch, end: End, met: End) {
  graph = Graph.of(pieces_of([end.road, met.road], sketch))
  spur = ways.branch_from(end.corner, graph) else return
  if not is_overshoot(spur, end, met, sketch) { return }
  past_fork = spur.flat_map(it => [it.from, it.to]).filter(corner => not graph.forks_at(corner))
  for index, road in sketch.main_roads {
    if index != end.road and index != met.road and road.corners().any(it => past_fork.has(it)) {
      return
    }
  }

  if sketch.main_roads.any(road => road.pieces.all(piece => spur.has(piece))) { return }
  for index in [end.road, met.road] {
    edit road = sketch.main_roads[index]
    road.pieces.retain(piece => not spur.has(piece))
    corners = road.corners()
    for edit crossing in road.crossings {
      crossing.point = crossings.nearest(corners, crossing.point) else panic("some road is left")
    }
  }
}

// It keeps by the two ends. Roads that share much of it were drawn to run together.
fn is_overshoot(spur: [Segment], end: End, met: End, sketch: Sketch) -> Bool {
  spots = [end.pen, end.corner, met.pen, met.corner]
  spur.all(piece => spots.any(spot => piece.distance_to(spot) <= end_reach))
    and on_both(spur, end, met, sketch).sum(piece => piece.length()) <= end_reach
}

// Those of the pieces where the two ends' roads overlap.
fn on_both(pieces: [Segment], a: End, b: End, sketch: Sketch) -> List<Segment> {
  if a.road == b.road { return [] }
  pieces.filter(piece => [a, b].all(end => sketch.main_roads[end.road].pieces.has(piece)))
}

fn pieces_of(indexes: [Size], sketch: Sketch) -> Set<Segment> {
  Set.of(indexes.flat_map(index => sketch.main_roads[index].pieces.keys()))
}
