// The things on a sketch that can be picked up or opened.
import ./geometry { Point, segments_of }
import ./sketch { ObstacleId, Sketch }

pub type Mark =
  | doorstep
  | place(index: Size)
  | obstacle(id: ObstacleId)
  | crossing(owner: ObstacleId, index: Size)

// The closest mark that's within `reach`. A road or barrier is long, so it gives way to the others.
pub fn mark_near(sketch: Sketch, point: Point, reach: F64) -> Mark? {
  var pins: List<(Mark, F64)> = [(:doorstep, sketch.doorstep.distance_to(point))]
  for index, place in sketch.places { pins.push((:place(index), place.point.distance_to(point))) }
  for owner in sketch.obstacle_ids() {
    for index, crossing in sketch.obstacle(owner).crossings {
      pins.push((:crossing(owner, index), crossing.point.distance_to(point)))
    }
  }

  // The barriers come first, so one wins where it crosses a main road.
  var lines = List<(Mark, F64)>()
  for index, barrier in sketch.barriers {
    for segment in segments_of(barrier.line) {
      lines.push((:obstacle(:barrier(index)), segment.distance_to(point)))
    }
  }

  for index, road in sketch.main_roads {
    for piece in road.pieces {
      lines.push((:obstacle(:main_road(index)), piece.distance_to(point)))
    }
  }

  closest(pins, reach) else try closest(lines, reach)
}

fn closest(marks: [(Mark, F64)], reach: F64) -> Mark? {
  (mark, distance) = try marks.min_by(it => it.1)
  if distance <= reach { mark } else { none }
}

// Moves the doorstep or a place. The others stay where they were drawn.
pub fn move(edit sketch: Sketch, mark: Mark, to: Point) {
  match mark {
    :doorstep => sketch.doorstep = to
    :place(index) => sketch.places[index].point = to
    :obstacle(_) | :crossing(_, _) => {}
  }
}
