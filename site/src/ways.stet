// Finding a way through pieces of street: along a stroke, or between two corners.
import ./geometry { Point, Segment, segments_of }
import ./graph { Graph }
import ./search
import ./streets { Streets, forward }

// A way is looked for this close to the pen. Drawing adds nothing that's farther off.
const search_reach = 75.0

// A corner that's this close to the pen may be on a street that it's tracing.
const wobble = 16.0

// The way has got to a corner, and the pen to the point of the stroke that's numbered `at`.
data Stage { corner: Point, at: Int }

// The unbroken way that best follows the points, in their order, so that it goes round a loop and
// takes no short cut. A way costs its length, and more for each point that it strays from. It's
// empty if there's none.
pub fn along(points: [Point], pieces: Set<Segment>) -> List<Segment> {
  if points.size < 2 { return [] }
  graph = Graph.of(pieces)
  starts = graph.corners()
    .filter(corner => corner.distance_to(points[0]) <= search_reach)
    .map(corner => (cost_of_tip(corner, points[0], points[1]), Stage { corner, at: 0 }))
  stages = search.cheapest(
    starts,
    stage => moves_from(stage, points, graph),
    stage => stage.at == points.size,
  ) else return []

  way = pieces_through(stages.map(stage => stage.corner))
  if way.is_empty() { pieces_by(stages[0].corner, points, graph) } else { way }
}

// The way goes on to a corner that's near the pen, or else the pen goes on, or lifts at the last.
fn moves_from(stage: Stage, points: [Point], graph: Graph) -> List<(F64, Stage)> {
  Stage { corner, at } = stage
  var moves = List<(F64, Stage)>()
  for next in graph.neighbors[corner] {
    if min(corner.distance_to(points[at]), next.distance_to(points[at])) <= search_reach {
      moves.push((corner.distance_to(next), Stage { corner: next, at }))
    }
  }

  if at == points.size - 1 {
    moves.push((cost_of_tip(corner, points[at], points[at - 1]), Stage { corner, at: at + 1 }))
  } else if corner.distance_to(points[at + 1]) <= search_reach {
    moves.push((cost_of_straying(corner, points[at + 1]), Stage { corner, at: at + 1 }))
  }

  moves
}

// Within a wobble it's too little to pay for going up a side street and back.
fn cost_of_straying(corner: Point, pen: Point) -> F64 {
  gap = corner.distance_to(pen)
  0.5 * gap + 2.0 * max(gap - wobble, 0.0)
}

// Stopping short of a stroke's tip costs more than going on. Stopping beside it costs less than
// turning into a cross street.
fn cost_of_tip(corner: Point, tip: Point, inner: Point) -> F64 {
  short = F64(tip.dot_product(corner, inner).abs()) / max(tip.distance_to(inner), 1.0)
  3.0 * short + cost_of_straying(corner, tip)
}

// The shortest way between two corners, if there's one that's no longer than `longest`.
pub fn between(
  from: Point,
  to: Point,
  graph: Graph,
  longest: F64 = F64.infinity(),
) -> List<Segment>? {
  corners = try search.cheapest(
    [(0.0, from)],
    corner => (graph.neighbors.get(corner) else []).map(next => (corner.distance_to(next), next)),
    corner => corner == to,
    most: longest,
  )

  pieces_through(corners)
}

fn pieces_through(corners: [Point]) -> List<Segment> {
  segments_of(corners).filter(step => step.from != step.to).map(step => forward(step.from, step.to))
}

// A stroke so small that it keeps by one corner takes the pieces there that it runs along.
fn pieces_by(corner: Point, points: [Point], graph: Graph) -> List<Segment> {
  pieces = graph.neighbors[corner].map(next => forward(corner, next))
  pieces.filter(piece => segments_of(points).any(step => step.is_alongside(piece)))
}

// What a piece has become, now that junctions may have cut it. Its parts all lie in its box.
pub fn parts_of(piece: Segment, streets: Streets) -> List<Segment> {
  if streets.pieces.has(piece) { return [piece] }
  boxed = streets.pieces.filter(
    it => piece.is_boxed_with(Segment.dot(it.from)) and piece.is_boxed_with(Segment.dot(it.to))
  )

  along([piece.from, piece.to], boxed)
}
