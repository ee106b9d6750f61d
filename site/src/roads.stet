// Drawing and rubbing out on a sketch, so that its main roads keep up with its streets.
import ./ends { End }
import ./geometry { Point, Segment }
import ./graph { Graph }
import ./sketch { Age, MainRoad, Sketch, Tip }
import ./spurs
import ./streets { Streets, end_reach, keeps_joined, piece_length }
import ./stroke
import ./ways

part meeting

pub fn draw_street(edit sketch: Sketch, line: [Point]) {
  add_street(edit sketch, streets => streets.draw(line))
}

pub fn merge_streets(edit sketch: Sketch, theirs: Streets) {
  claim keeps_all_but_pieces(old sketch, sketch)
    and keeps_joined(old sketch.streets, sketch.streets)

  add_street(edit sketch, streets => streets.merge(theirs))
}

// Nothing differs but which pieces the streets and the main roads are made of.
pub spec fn keeps_all_but_pieces(before: Sketch, after: Sketch) -> Bool {
  identical(after, Sketch { ..before, streets: after.streets, main_roads: after.main_roads })
    and after.main_roads.size == before.main_roads.size
    and every index, road in after.main_roads {
      identical(road, MainRoad { ..before.main_roads[index], pieces: road.pieces })
    }
}

// A main road that new street cuts stays whole, and one whose dead end it joins runs on.
fn add_street(edit sketch: Sketch, lay: fn(edit Streets)) {
  if sketch.main_roads.is_empty() { return lay(edit sketch.streets) }
  before = Graph.of(sketch.streets.pieces)
  lay(edit sketch.streets)
  keep_whole(edit sketch)
  for index in 0..sketch.main_roads.size {
    ends.run_on(edit sketch, index, end => if before.stops_at(end.corner) {
      [end.corner]
    } else {
      []
    })
  }
}

fn keep_whole(edit sketch: Sketch) {
  for edit road in sketch.main_roads {
    road.pieces = Set.of(road.pieces.keys().flat_map(piece => ways.parts_of(piece, sketch.streets)))
  }
}

// Draws a street, and makes the way along it a main road. If that's too short to have any piece, it
// returns false and leaves the sketch as it was.
pub fn draw_main_road(edit sketch: Sketch, line: [Point], name: Str, allowed_at: Age?) -> Bool {
  claim result or sketch == old sketch

  var drawn = copy sketch
  draw_street(edit drawn, line)
  points = stroke.evened(line, piece_length)
  way = ways.along(points, drawn.streets.pieces)
  if way.is_empty() { return false }
  tips: List<Tip> = [tip_on(way[0], points[0]), tip_on(way[way.size - 1], points[points.size - 1])]
  var road = MainRoad { name, allowed_at, pieces: Set.of(way), tips }
  while spurs.at_bend(road) is some(spur) { spurs.remove(edit road, spur) }

  index = drawn.main_roads.size
  drawn.main_roads.push(road)
  ends.run_on(
    edit drawn,
    index,
    end => points.filter(it => it.distance_to(end.corner) <= end_reach),
  )
  for tip in tips {
    end = End.of_tip(tip, index, drawn) else panic("a new road has a piece")
    meet_others(edit drawn, end)
  }

  sketch = drawn
  true
}

fn tip_on(piece: Segment, pen: Point) -> Tip {
  is_from_nearer = piece.from.square_distance_to(pen) <= piece.to.square_distance_to(pen)
  Tip { pen, corner: if is_from_nearer { piece.from } else { piece.to } }
}

// Rubs out the streets around each point. A crossing or a tip goes with its corner, and a main road
// with its last piece.
pub fn erase(edit sketch: Sketch, points: [Point], radius: F64) {
  // What's left of a main road is street, and each of its crossings is on it.
  claim every road in sketch.main_roads {
    not road.pieces.is_empty()
      and (every piece in road.pieces { sketch.streets.pieces.has(piece) })
      and every crossing in road.crossings {
        any piece in road.pieces { piece.ends_at(crossing.point) }
      }
  }

  for point in points { sketch.streets.erase(point, radius) }
  sketch.main_roads = sketch.main_roads.filter_map(road => {
    pieces = road.pieces.filter(piece => sketch.streets.pieces.has(piece))
    crossings = road.crossings.filter(it => pieces.any(piece => piece.ends_at(it.point)))
    tips =
      road.tips.filter(tip => ends.corner_now(tip, pieces) == ends.corner_now(tip, road.pieces))
    if pieces.is_empty() { none } else { MainRoad { ..road, pieces, crossings, tips } }
  })
}
