// Some pieces of street, looked up by their corners.
import ./geometry { Point, Segment }

// For each corner, `neighbors` has the corners that are one piece away.
pub type Graph { pub readonly neighbors: Map<Point, List<Point>> }

pub fn Graph.of(pieces: Set<Segment>) -> Graph {
  var neighbors = Map<Point, List<Point>>()
  for piece in pieces {
    neighbors.get_or_insert(piece.from, []).push(piece.to)
    neighbors.get_or_insert(piece.to, []).push(piece.from)
  }

  Graph { neighbors }
}

pub fn Graph.corners(self) -> List<Point> { @neighbors.keys() }

// Whether just one of the pieces comes to the corner.
pub fn Graph.stops_at(self, corner: Point) -> Bool { @neighbors.get(corner)?.size == 1 }

// The corners where the pieces stop.
pub fn Graph.stops(self) -> List<Point> { @neighbors.filter((_, next) => next.size == 1).keys() }

pub fn Graph.forks_at(self, corner: Point) -> Bool { @neighbors[corner].size > 2 }

// The corners that can come after a step, without turning back.
pub fn Graph.onward(self, step: Segment) -> List<Point> {
  @neighbors[step.to].filter(next => next != step.from)
}
