// A spur is a short branch of main road, from a fork to an end. It would cut one side of the road
// in two, so it's left as ordinary street. One comes of a sharp bend, or of an end that overshoots.
import ./crossings
import ./ends { End }
import ./geometry { Point, Segment, total_length }
import ./graph { Graph }
import ./sketch { MainRoad, Sketch }
import ./streets { end_reach, forward }

// A branch that's no longer than this is only the tip of a sharp bend.
pub const longest_spur = 48.0

// The shortest spur of a road by itself. The other branch at its fork may be the road's own end,
// so this one has to go before the next is looked for.
pub fn at_bend(road: MainRoad) -> List<Segment>? {
  graph = Graph.of(road.pieces)
  graph.stops()
    .filter_map(corner => branch_from(corner, graph))
    .filter(branch => total_length(branch) <= longest_spur)
    .min_by(branch => total_length(branch))
}

// The spur by which an end overshoots the road that it has met.
pub fn past_meeting(end: End, met: End, sketch: Sketch) -> List<Segment>? {
  graph = Graph.of(ends.pieces_of(end, met, sketch))
  branch = try branch_from(end.corner, graph)
  is_spur = keeps_by(branch, end.spots() + met.spots())
    and not runs_together(branch, end, met, sketch)
    and not meets_third_road(branch, graph, end, met, sketch)
    and not is_whole_road(branch, sketch)
  if is_spur { branch } else { none }
}

// A crossing that was on the spur moves back to the road.
pub fn remove(edit road: MainRoad, spur: [Segment]) {
  road.pieces.retain(piece => not spur.has(piece))
  for index in 0..road.crossings.size {
    point = crossings.nearest(road.corners(), road.crossings[index].point)
    road.crossings[index].point = point else panic("a spur is never all of a road")
  }
}

// The pieces from a corner to the first fork, if they stop at that corner and there's a fork.
fn branch_from(corner: Point, graph: Graph) -> List<Segment>? {
  if not graph.stops_at(corner) { return none }
  var branch = List<Segment>(), step = Segment.dot(corner)
  while graph.onward(step) is [next] {
    branch.push(forward(step.to, next))
    step = Segment { from: step.to, to: next }
  }

  if graph.forks_at(step.to) { branch } else { none }
}

fn keeps_by(branch: [Segment], spots: [Point]) -> Bool {
  branch.all(piece => spots.any(spot => piece.distance_to(spot) <= end_reach))
}

// Roads that share much of it were drawn to run together.
fn runs_together(branch: [Segment], a: End, b: End, sketch: Sketch) -> Bool {
  total_length(ends.on_both(branch, a, b, sketch)) > end_reach
}

// A third road that's only at the fork doesn't count, since it would still be met there.
fn meets_third_road(branch: [Segment], graph: Graph, a: End, b: End, sketch: Sketch) -> Bool {
  past_fork = branch.flat_map(it => [it.from, it.to]).filter(corner => not graph.forks_at(corner))
  for index, road in sketch.main_roads {
    if index != a.road and index != b.road and road.corners().any(it => past_fork.has(it)) {
      return true
    }
  }

  false
}

fn is_whole_road(branch: [Segment], sketch: Sketch) -> Bool {
  sketch.main_roads.any(road => road.pieces.all(piece => branch.has(piece)))
}
