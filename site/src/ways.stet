// Which pieces of street a stroke went along.
import ./geometry { Point, Segment, segments_of }
import ./streets { Streets, end_reach, forward }

// A way is looked for this close to the pen. Drawing adds nothing that's farther off.
const search_reach = 75.0

// A corner that's this close to the pen may be on a street that it's tracing.
const wobble = 16.0

// A dead end's link can be a little longer than `end_reach`, since its junction may be moved.
const link_reach = 30.0

// A branch that's no longer than this is only the tip of a sharp bend.
const longest_spur = 48.0

// For each corner, the corners that are one piece away.
type Neighbors = Map<Point, List<Point>>

pub fn neighbors_in(pieces: Set<Segment>) -> Neighbors {
  var neighbors = Neighbors()
  for piece in pieces {
    neighbors.get_or_insert(piece.from, []).push(piece.to)
    neighbors.get_or_insert(piece.to, []).push(piece.from)
  }

  neighbors
}

// The way has got to a corner, and the pen to the point of the stroke that's numbered `at`.
data Stage { corner: Point, at: Int }

data Lead { cost: F64, stage: Stage, before: Stage? }

fn is_cheaper(a: Lead, b: Lead) -> Bool { a.cost < b.cost }

// The unbroken way that best follows the points, in their order, so that it goes round a loop and
// takes no short cut. A way costs its length, and more for each point that it strays from. This
// finds the cheapest (by Dijkstra's method), and it's empty if there's none.
pub fn along(points: [Point], pieces: Set<Segment>) -> List<Segment> {
  if points.size < 2 { return [] }
  (neighbors, last) = (neighbors_in(pieces), points.size - 1)
  var leads = Heap<Lead>(), taken = Map<Stage, Stage?>()
  for corner, _ in neighbors {
    if corner.distance_to(points[0]) <= search_reach {
      cost = cost_of_tip(corner, points[0], points[1])
      leads.push(Lead { cost, stage: Stage { corner, at: 0 }, before: none }, is_cheaper)
    }
  }

  while leads.pop(is_cheaper) is some(Lead { cost, stage, before }) {
    if taken.has(stage) { continue }
    taken[stage] = before
    Stage { corner, at } = stage
    if at > last {
      way = pieces_to(stage, taken)
      return if way.is_empty() { pieces_by(corner, points, neighbors) } else { way }
    }

    var moves = List<(F64, Stage)>()
    for next in neighbors[corner] {
      if min(corner.distance_to(points[at]), next.distance_to(points[at])) <= search_reach {
        moves.push((corner.distance_to(next), Stage { corner: next, at }))
      }
    }

    if at == last {
      moves.push(
        (cost_of_tip(corner, points[last], points[last - 1]), Stage { corner, at: at + 1 })
      )
    } else if corner.distance_to(points[at + 1]) <= search_reach {
      moves.push((cost_of_straying(corner, points[at + 1]), Stage { corner, at: at + 1 }))
    }

    for (more, next) in moves {
      leads.push(Lead { cost: cost + more, stage: next, before: stage }, is_cheaper)
    }
  }

  []
}

// Within a wobble it's too little to pay for going up a side street and back.
fn cost_of_straying(corner: Point, pen: Point) -> F64 {
  gap = corner.distance_to(pen)
  0.5 * gap + 2.0 * max(gap - wobble, 0.0)
}

// Stopping short of a stroke's tip costs more than going on. Stopping beside it costs less than
// turning into a cross street.
fn cost_of_tip(corner: Point, tip: Point, inner: Point) -> F64 {
  short = F64(dot(tip, corner, inner).abs()) / max(tip.distance_to(inner), 1.0)
  3.0 * short + cost_of_straying(corner, tip)
}

// It's positive if `a` and `b` are less than a right angle apart, as seen from `corner`.
fn dot(corner: Point, a: Point, b: Point) -> Int {
  (a.x - corner.x) * (b.x - corner.x) + (a.y - corner.y) * (b.y - corner.y)
}

fn pieces_to(end: Stage, taken: Map<Stage, Stage?>) -> List<Segment> {
  var pieces = List<Segment>(), stage = end
  while taken[stage] is some(before) {
    if before.corner != stage.corner { pieces.push(forward(before.corner, stage.corner)) }
    stage = before
  }

  pieces.reversed()
}

// The shortest way between two corners, if there's one that's no longer than `longest`.
pub fn between(from: Point, to: Point, pieces: Set<Segment>, longest: F64) -> List<Segment>? {
  neighbors = neighbors_in(pieces)
  var leads = Heap<Lead>(), taken = Map<Stage, Stage?>()
  leads.push(Lead { cost: 0.0, stage: Stage { corner: from, at: 0 }, before: none }, is_cheaper)
  while leads.pop(is_cheaper) is some(Lead { cost, stage, before }) and cost <= longest {
    if taken.has(stage) { continue }
    taken[stage] = before
    if stage.corner == to { return pieces_to(stage, taken) }
    for corner in neighbors.get(stage.corner) else [] {
      more = stage.corner.distance_to(corner)
      leads.push(
        Lead { cost: cost + more, stage: Stage { corner, at: 0 }, before: stage },
        is_cheaper,
      )
    }
  }

  none
}

// A stroke so small that it keeps by one corner takes the pieces there that it runs along.
fn pieces_by(corner: Point, points: [Point], neighbors: Neighbors) -> List<Segment> {
  pieces = neighbors[corner].map(next => forward(corner, next))
  pieces.filter(piece => segments_of(points).any(step => step.is_alongside(piece)))
}

// A spur would cut one side of a main road in two, so it's left as ordinary street. The shortest
// goes first, since the other branch at its fork may be the road's own end.
pub fn without_spurs(take way: Set<Segment>) -> Set<Segment> {
  loop {
    neighbors = neighbors_in(way)
    branches = neighbors.keys().filter_map(corner => branch_from(corner, neighbors))
    spur = branches.filter(it => length_of(it) <= longest_spur).min_by(length_of) else return way
    way.retain(piece => not spur.has(piece))
  }
}

// The pieces from an end to the first fork, if it's an end and there's a fork.
pub fn branch_from(tip: Point, neighbors: Neighbors) -> List<Segment>? {
  var branch = List<Segment>(), step = Segment.dot(tip)
  while (try neighbors.get(step.to)).filter(next => next != step.from) is [next] {
    branch.push(forward(step.to, next))
    step = Segment { from: step.to, to: next }
  }

  if not branch.is_empty() and neighbors[step.to].size > 2 { branch } else { none }
}

// The corners that just one of the pieces comes to.
pub fn ends_of(way: Set<Segment>) -> List<Point> {
  neighbors_in(way).filter((_, next) => next.size == 1).keys()
}

// The end that a way comes to from a point, now that it may have run on or lost a spur. If it has
// run into itself there, it's just the nearest corner.
pub fn end_by(point: Point, way: Set<Segment>) -> Point? {
  corner = try neighbors_in(way).keys().min_by(it => it.square_distance_to(point))
  ends =
    ends_of(way).filter_map(end => (end, length_of(try between(corner, end, way, longest_spur))))
  ends.min_by(it => it.1)?.0 else corner
}

fn length_of(pieces: List<Segment>) -> F64 { pieces.sum(piece => piece.length()) }

// What a piece has become, now that junctions may have cut it. Its parts all lie in its box.
pub fn parts_of(piece: Segment, streets: Streets) -> List<Segment> {
  if streets.pieces.has(piece) { return [piece] }
  boxed = streets.pieces.filter(
    it => piece.is_boxed_with(Segment.dot(it.from)) and piece.is_boxed_with(Segment.dot(it.to))
  )

  along([piece.from, piece.to], boxed)
}

// The pieces by which a way runs on from the end of its `last` step. It goes to its street's dead
// end, if that's in reach of the pen, or else to the first junction or stop that is.
pub fn run_on(
  last: Segment,
  pen: [Point],
  neighbors: Neighbors,
  stops: Set<Point>,
) -> List<Segment> {
  var step = last, ahead = List<Segment>(), to_meeting: Int? = none
  loop {
    onward = neighbors[step.to].filter(next => next != step.from)
    if onward.is_empty() and is_within(step.to, pen, end_reach) { return ahead }
    is_stop = stops.has(step.to) and not ahead.is_empty()
    if to_meeting is none and (onward.size > 1 or is_stop) { to_meeting = ahead.size }
    next = straight_on(step, onward) else break
    if is_stop or ahead.has(forward(step.to, next)) or not is_within(next, pen, link_reach) {
      break
    }

    ahead.push(forward(step.to, next))
    step = Segment { from: step.to, to: next }
  }

  ahead[..to_meeting else 0]
}

// Where a street goes next. It follows any bend, but at a junction it has to go straight on.
fn straight_on(step: Segment, onward: [Point]) -> Point? {
  if onward is [only] { return only }
  onward.first_where(
    to => dot(step.to, step.from, to) < 0 and step.is_alongside(Segment { from: step.to, to })
  )
}

pub fn is_within(corner: Point, pen: [Point], reach: F64) -> Bool {
  pen.any(point => point.distance_to(corner) <= reach)
}
