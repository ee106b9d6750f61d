// Which pieces of street a stroke went along.
import ./geometry { Point, Segment, segments_of }
import ./graph { Graph }
import ./search
import ./streets { Streets, end_reach, forward }

// A way is looked for this close to the pen. Drawing adds nothing that's farther off.
const search_reach = 75.0

// A corner that's this close to the pen may be on a street that it's tracing.
const wobble = 16.0

// A dead end's link can be a little longer than `end_reach`, since its junction may be moved.
const link_reach = 30.0

// A branch that's no longer than this is only the tip of a sharp bend.
const longest_spur = 48.0

// The way has got to a corner, and the pen to the point of the stroke that's numbered `at`.
data Stage { corner: Point, at: Int }

// The unbroken way that best follows the points, in their order, so that it goes round a loop and
// takes no short cut. A way costs its length, and more for each point that it strays from. It's
// empty if there's none.
pub fn along(points: [Point], pieces: Set<Segment>) -> List<Segment> {
  if points.size < 2 { return [] }
  graph = Graph.of(pieces)
  starts = graph.corners()
    .filter(corner => corner.distance_to(points[0]) <= search_reach)
    .map(corner => (cost_of_tip(corner, points[0], points[1]), Stage { corner, at: 0 }))
  stages = search.cheapest(
    starts,
    stage => moves_from(stage, points, graph),
    stage => stage.at == points.size,
  ) else return []

  way = pieces_through(stages.map(stage => stage.corner))
  if way.is_empty() { pieces_by(stages[0].corner, points, graph) } else { way }
}

// The way goes on to a corner that's near the pen, or else the pen goes on, or lifts at the last.
fn moves_from(stage: Stage, points: [Point], graph: Graph) -> List<(F64, Stage)> {
  Stage { corner, at } = stage
  var moves = List<(F64, Stage)>()
  for next in graph.neighbors[corner] {
    if min(corner.distance_to(points[at]), next.distance_to(points[at])) <= search_reach {
      moves.push((corner.distance_to(next), Stage { corner: next, at }))
    }
  }

  if at == points.size - 1 {
    moves.push((cost_of_tip(corner, points[at], points[at - 1]), Stage { corner, at: at + 1 }))
  } else if corner.distance_to(points[at + 1]) <= search_reach {
    moves.push((cost_of_straying(corner, points[at + 1]), Stage { corner, at: at + 1 }))
  }

  moves
}

// Within a wobble it's too little to pay for going up a side street and back.
fn cost_of_straying(corner: Point, pen: Point) -> F64 {
  gap = corner.distance_to(pen)
  0.5 * gap + 2.0 * max(gap - wobble, 0.0)
}

// Stopping short of a stroke's tip costs more than going on. Stopping beside it costs less than
// turning into a cross street.
fn cost_of_tip(corner: Point, tip: Point, inner: Point) -> F64 {
  short = F64(dot(tip, corner, inner).abs()) / max(tip.distance_to(inner), 1.0)
  3.0 * short + cost_of_straying(corner, tip)
}

// It's positive if `a` and `b` are less than a right angle apart, as seen from `corner`.
fn dot(corner: Point, a: Point, b: Point) -> Int {
  (a.x - corner.x) * (b.x - corner.x) + (a.y - corner.y) * (b.y - corner.y)
}

// The shortest way between two corners, if there's one that's no longer than `longest`.
pub fn between(
  from: Point,
  to: Point,
  graph: Graph,
  longest: F64 = F64.infinity(),
) -> List<Segment>? {
  corners = try search.cheapest(
    [(0.0, from)],
    corner => (graph.neighbors.get(corner) else []).map(next => (corner.distance_to(next), next)),
    corner => corner == to,
    most: longest,
  )

  pieces_through(corners)
}

fn pieces_through(corners: [Point]) -> List<Segment> {
  segments_of(corners).filter(step => step.from != step.to).map(step => forward(step.from, step.to))
}

// A stroke so small that it keeps by one corner takes the pieces there that it runs along.
fn pieces_by(corner: Point, points: [Point], graph: Graph) -> List<Segment> {
  pieces = graph.neighbors[corner].map(next => forward(corner, next))
  pieces.filter(piece => segments_of(points).any(step => step.is_alongside(piece)))
}

// A spur would cut one side of a main road in two, so it's left as ordinary street. The shortest
// goes first, since the other branch at its fork may be the road's own end.
pub fn without_spurs(take way: Set<Segment>) -> Set<Segment> {
  loop {
    graph = Graph.of(way)
    branches = graph.corners().filter_map(corner => branch_from(corner, graph))
    spur = branches.filter(it => length_of(it) <= longest_spur).min_by(length_of) else return way
    way.retain(piece => not spur.has(piece))
  }
}

// The pieces from an end to the first fork, if it's an end and there's a fork.
pub fn branch_from(tip: Point, graph: Graph) -> List<Segment>? {
  if not graph.stops_at(tip) { return none }
  var branch = List<Segment>(), step = Segment.dot(tip)
  while graph.onward(step) is [next] {
    branch.push(forward(step.to, next))
    step = Segment { from: step.to, to: next }
  }

  if graph.forks_at(step.to) { branch } else { none }
}

// The corners that just one of the pieces comes to.
pub fn ends_of(way: Set<Segment>) -> List<Point> {
  Graph.of(way).neighbors.filter((_, next) => next.size == 1).keys()
}

// The end that a way comes to from a point, now that it may have run on or lost a spur. If it has
// run into itself there, it's just the nearest corner.
pub fn end_by(point: Point, way: Set<Segment>) -> Point? {
  graph = Graph.of(way)
  corner = try graph.corners().min_by(it => it.square_distance_to(point))
  ends = ends_of(way)
    .filter_map(end => (end, length_of(try between(corner, end, graph, longest: longest_spur))))
  ends.min_by(it => it.1)?.0 else corner
}

fn length_of(pieces: List<Segment>) -> F64 { pieces.sum(piece => piece.length()) }

// What a piece has become, now that junctions may have cut it. Its parts all lie in its box.
pub fn parts_of(piece: Segment, streets: Streets) -> List<Segment> {
  if streets.pieces.has(piece) { return [piece] }
  boxed = streets.pieces.filter(
    it => piece.is_boxed_with(Segment.dot(it.from)) and piece.is_boxed_with(Segment.dot(it.to))
  )

  along([piece.from, piece.to], boxed)
}

// The pieces by which a way runs on from the end of its `last` step. It goes to its street's dead
// end, if that's in reach of the pen, or else to the first junction or stop that is.
pub fn run_on(last: Segment, pen: [Point], graph: Graph, stops: Set<Point>) -> List<Segment> {
  var step = last, ahead = List<Segment>(), to_meeting: Int? = none
  loop {
    onward = graph.onward(step)
    if onward.is_empty() and is_within(step.to, pen, end_reach) { return ahead }
    is_stop = stops.has(step.to) and not ahead.is_empty()
    if to_meeting is none and (onward.size > 1 or is_stop) { to_meeting = ahead.size }
    next = straight_on(step, onward) else break
    if is_stop or ahead.has(forward(step.to, next)) or not is_within(next, pen, link_reach) {
      break
    }

    ahead.push(forward(step.to, next))
    step = Segment { from: step.to, to: next }
  }

  ahead[..to_meeting else 0]
}

// Where a street goes next. It follows any bend, but at a junction it has to go straight on.
fn straight_on(step: Segment, onward: [Point]) -> Point? {
  if onward is [only] { return only }
  onward.first_where(
    to => dot(step.to, step.from, to) < 0 and step.is_alongside(Segment { from: step.to, to })
  )
}

pub fn is_within(corner: Point, pen: [Point], reach: F64) -> Bool {
  pen.any(point => point.distance_to(corner) <= reach)
}
