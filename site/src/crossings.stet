// Where a crossing can go, and what it belongs to.
import ./geometry { Point, Segment, segments_of }
import ./sketch { Barrier, Crossing, ObstacleId, Sketch }

// A tap has to be this close to a main road, or to where a street meets a barrier.
const tap_reach = 26.0

// Where a crossing over `owner` would sit. The tap was `gap` from what it was aimed at.
pub data Site { owner: ObstacleId, point: Point, gap: F64 = 0.0 }

// A site for each main road and barrier that's in reach of a tap, from the nearest on.
pub fn sites_near(tap: Point, sketch: Sketch) -> List<Site> {
  var sites = List<Site>()
  for index, road in sketch.main_roads {
    gap = road.pieces.map(piece => piece.distance_to(tap)).min() else continue
    point = nearest(road.corners(), tap) else continue
    sites.push(Site { owner: :main_road(index), point, gap })
  }

  for index, barrier in sketch.barriers {
    point = nearest(meetings_with(barrier, sketch), tap) else continue
    sites.push(Site { owner: :barrier(index), point, gap: point.distance_to(tap) })
  }

  sites.filter(site => site.gap <= tap_reach).sorted_by(site => site.gap)
}

pub fn nearest(points: [Point], to: Point) -> Point? { points.min_by(it => it.nearness_to(to)) }

// Where streets meet the barrier's line, and where each of its round ends covers one.
fn meetings_with(barrier: Barrier, sketch: Sketch) -> List<Point> {
  closed = sketch.streets.pieces.keys().filter(piece => barrier.touches(piece))
  var meetings = List<Point>()
  for stretch in segments_of(barrier.line) {
    for piece in closed { meetings += shared_by(piece, stretch) }
  }

  for end in [barrier.line.first(), barrier.line.last()].filter_map(it => it) {
    covered = closed
      .filter(piece => piece.is_within(end, barrier.kind.radius))
      .map(piece => piece.closest_to(end))
    if nearest(covered, end) is some(point) { meetings.push(point) }
  }

  meetings
}

// Where the two cross. If the barrier runs right along the piece, it's the piece's ends under it.
fn shared_by(piece: Segment, stretch: Segment) -> List<Point> {
  if piece.crossing(stretch) is some(point) { return [point] }
  [piece.from, piece.to].filter(end => Segment.dot(end).touches(stretch))
}

pub fn over(sketch: Sketch, owner: ObstacleId) -> edit List<Crossing> {
  match owner {
    :main_road(index) => sketch.main_roads[index].crossings
    :barrier(index) => sketch.barriers[index].crossings
  }
}
