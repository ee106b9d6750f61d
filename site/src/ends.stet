// The ends of main roads: where they are, and how they run on.
import ./geometry { Point, Segment, total_length }
import ./graph { Graph }
import ./sketch { Sketch, Tip }
import ./spurs { longest_spur }
import ./streets { end_reach, forward }
import ./ways

// A dead end's link can be a little longer than `end_reach`, since its junction may be moved.
const link_reach = 30.0

// An end of the main road that has this position in the sketch. It shows at `corner`. `pen` is
// where the stroke stopped, which is known only if the end was found from one of the saved tips.
pub data End { road: Size, corner: Point, pen: Point? = none }

// An end counts as being both where it shows and where the pen left it.
pub fn End.spots(self) -> List<Point> {
  if @pen is some(pen) { [@corner, pen] } else { [@corner] }
}

pub fn End.of_tip(tip: Tip, road: Size, sketch: Sketch) -> End? {
  End { road, corner: try corner_now(tip, sketch.main_roads[road].pieces), pen: tip.pen }
}

// Where a tip shows, now that its road may have run on or lost a spur. If the road has run into
// itself there, it's just the nearest corner.
pub fn corner_now(tip: Tip, pieces: Set<Segment>) -> Point? {
  graph = Graph.of(pieces)
  nearest = try graph.corners().min_by(it => it.square_distance_to(tip.corner))
  in_reach = graph.stops().filter_map(
    stop => (stop, total_length(try ways.between(nearest, stop, graph, longest: longest_spur)))
  )

  in_reach.min_by(it => it.1)?.0 else nearest
}

// The ends of any main road that are in reach of this one, which is among them.
pub fn End.ends_in_reach(self, sketch: Sketch) -> List<End> {
  spots = @spots()
  var found = List<End>()
  for road, it in sketch.main_roads {
    found += it.tips
      .filter(tip => tip.pen.is_near_any(spots, end_reach))
      .filter_map(tip => End.of_tip(tip, road, sketch))
    found += Graph.of(it.pieces)
      .stops()
      .filter(corner => corner.is_near_any(spots, end_reach))
      .map(corner => End { road, corner })
  }

  found
}

// All the pieces of the two ends' roads.
pub fn pieces_of(a: End, b: End, sketch: Sketch) -> Set<Segment> {
  Set.of([a, b].flat_map(end => sketch.main_roads[end.road].pieces.keys()))
}

// Those of the pieces where the two ends' roads overlap.
pub fn on_both(pieces: [Segment], a: End, b: End, sketch: Sketch) -> List<Segment> {
  if a.road == b.road { return [] }
  pieces.filter(piece => [a, b].all(end => sketch.main_roads[end.road].pieces.has(piece)))
}

// Runs each end of a main road on. `aimed_at` gives the points that it may run on near, and an end
// that has none stays as it is.
pub fn run_on(edit sketch: Sketch, road: Size, aimed_at: fn(End) -> List<Point>) {
  graph = Graph.of(sketch.main_roads[road].pieces)
  for corner in graph.stops() {
    aims = aimed_at(End { road, corner })
    if aims.is_empty() { continue }
    ahead = pieces_ahead(Segment { from: graph.neighbors[corner][0], to: corner }, aims, sketch)
    sketch.main_roads[road].pieces.extend(ahead)
  }
}

// The street beyond a road's `last` step, up to its dead end if that's in reach of the aims, or
// else up to the first junction or main road that is.
fn pieces_ahead(last: Segment, aims: [Point], sketch: Sketch) -> List<Segment> {
  streets = Graph.of(sketch.streets.pieces)
  on_main_roads = Set.of(sketch.main_roads.flat_map(road => road.corners()))
  var step = last, ahead = List<Segment>(), to_meeting: Int? = none
  loop {
    onward = streets.onward(step)
    if onward.is_empty() and step.to.is_near_any(aims, end_reach) { return ahead }
    meets_road = on_main_roads.has(step.to) and not ahead.is_empty()
    if to_meeting is none and (onward.size > 1 or meets_road) { to_meeting = ahead.size }
    next = straight_on(step, onward) else break
    if meets_road or ahead.has(forward(step.to, next)) or not next.is_near_any(aims, link_reach) {
      break
    }

    ahead.push(forward(step.to, next))
    step = Segment { from: step.to, to: next }
  }

  ahead[..to_meeting else 0]
}

// Where a street goes next. It follows any bend, but at a junction it has to go straight on.
fn straight_on(step: Segment, onward: [Point]) -> Point? {
  if onward is [only] { return only }
  onward.first_where(
    to => step.to.dot_product(step.from, to) < 0
      and step.is_alongside(Segment { from: step.to, to })
  )
}
