// How two ends of main road meet, when they're drawn close together.
import ./geometry { Point, X, Y }
import ./helpers {
  at, crossing, draw_main, ends_in, flags_of, is_whole, lane_to_park, meters_at, mill_road, place,
  sheet_with, with_main,
}
import ./roads { draw_street }
import ./sketch { Sketch }

const west_half: List<Point> = [at(100, 500), at(600, 500)]
const park_is_barred = "Park: No permitted route at 6. Mill Road can't be crossed until 10."

test "two strokes that end 6 apart at a crossroads are no way across" {
  sketch = with_main(with_main(lane_to_park(), west_half), [at(600, 506), at(1100, 500)])
  expect flags_of(sketch) == [park_is_barred] and meters_at(sketch, [9, 10]) == [0, 320]
}

test "two roads that meet keep their own ages" {
  var sketch = with_main(lane_to_park(), west_half)
  draw_main(edit sketch, [at(600, 506), at(1100, 500)], "High Street", 8)
  expect flags_of(sketch)
    == ["Park: No permitted route at 6. High Street can't be crossed until 8."]
  expect meters_at(sketch, [7, 8]) == [0, 320]
}

test "two ends on a street meet if they're 26 apart, and not 27" {
  for (start, meters) in [(at(600, 526), 0), (at(600, 527), 320), (at(600, 540), 320)] {
    sketch = with_main(with_main(lane_to_park(), west_half), [start, at(1100, start.y)])
    expect meters_at(sketch, [6]) == [meters]
  }
}

test "a ring that's drawn in one stroke is closed, though a street runs between its ends" {
  var sketch = sheet_with([[at(600, 400), at(600, 750)]])
  sketch.places = [place("Park", at(600, 750), 6)]
  ring = [at(602, 604), at(900, 600), at(900, 200), at(300, 200), at(300, 600), at(593, 599)]
  draw_main(edit sketch, ring, "Mill Road", none)
  expect flags_of(sketch) == ["Park: No permitted route at 6. Mill Road is never to be crossed."]
  expect meters_at(sketch, [18]) == [0]
}

test "two tracings meet, though the corners that they stop at are farther apart than the pen was" {
  streets = Sketch {
    ..sheet_with([mill_road, [at(700, 300), at(700, 600)], [at(900, 400), at(900, 600)]]),
    doorstep: at(700, 300),
    places: [place("School", at(700, 600), 6)],
  }

  sketch =
    with_main(with_main(streets, [at(120, 496), at(866, 496)]), [at(1080, 496), at(890, 496)])
  expect flags_of(sketch).size == 1 and meters_at(sketch, [9, 10]) == [0, 300]
}

type Near = Int where -18 <= it <= 18
type Around = Int where -90 <= it <= 90

// A street near (600, 500), and how many strokes of main road are drawn before it.
data Clutter { from: (Around, Around), to: (Around, Around), turn: Turn }
type Turn = Int where 0 <= it <= 2

// Two ends near (600, 500), which is on the lane.
data Meeting { first: (Near, Near), apart: (Near, Near), is_traced: Bool, clutter: [Clutter; 3] }

fn off_center(x: Int, y: Int) -> Point { at(X(600 + x), Y(500 + y)) }

fn Meeting.ends(self) -> (Point, Point) {
  (off_center(@first.0, @first.1), off_center(@first.0 + @apart.0, @first.1 + @apart.1))
}

fn Meeting.drawn(self, strokes: [List<Point>]) -> Sketch {
  var sketch = lane_to_park()
  if @is_traced { draw_street(edit sketch, [at(400, 500), at(800, 500)]) }
  for turn in 0..=2 {
    for Clutter { from, to, .. } in @clutter.filter(it => it.turn == turn) {
      draw_street(edit sketch, [off_center(from.0, from.1), off_center(to.0, to.1)])
    }

    if strokes.get(turn) is some(line) { sketch = with_main(sketch, line) }
  }

  sketch
}

test "two ends within 26 of each other are no way across, whatever streets are there" (
  meeting: Meeting,
  is_drawn_back: Bool,
) {
  (first, second) = meeting.ends()
  west: List<Point> = [at(300, 500), at(500, 500), first]
  east: List<Point> = [second, at(700, 500), at(900, 500)]
  two_roads = meeting.drawn([west, if is_drawn_back { east.reversed() } else { east }])
  ring = meeting.drawn([east + [at(900, 300), at(300, 300)] + west])
  for sketch in [two_roads, ring] {
    expect flags_of(sketch) == [park_is_barred] and meters_at(sketch, [9]) == [0]
  }
}

test "a ring is closed though one of its ends has run on to a junction, away from the other" {
  var sketch = lane_to_park()
  draw_street(edit sketch, [at(400, 500), at(800, 500)])
  ring = [
    at(626, 526), at(700, 500), at(900, 500), at(900, 300), at(300, 300), at(300, 500),
    at(500, 500), at(618, 508),
  ]

  expect flags_of(with_main(sketch, ring)) == [park_is_barred]
}

test "ends that overshoot each other don't overlap, so the lights there still open the way" {
  var sketch = with_main(lane_to_park(), [at(100, 500), at(613, 500)])
  sketch.main_roads[0].crossings.push(crossing("The lights", at(600, 500), 7))
  expect meters_at(with_main(sketch, [at(587, 500), at(1100, 500)]), [6, 7]) == [0, 320]
}

test "an end that overshoots a corner doesn't bar the way round it, and keeps its crossing" {
  var sketch = with_main(sheet_with([]), [at(200, 496), at(616, 496)])
  sketch.main_roads[0].crossings.push(crossing("The lights", at(616, 496), 9))
  sketch = with_main(sketch, [at(600, 496), at(600, 720)])
  sketch.doorstep = at(440, 480)
  sketch.places = [place("Outside", at(620, 656), 6), place("Inside", at(580, 656), 6)]
  expect flags_of(sketch)
    == ["Inside: No permitted route at 6. Mill Road can't be crossed until 9, at The lights."]
}

test "two ends on a third road meet, so that its age doesn't open a way between them" {
  var sketch = lane_to_park()
  draw_main(edit sketch, [at(600, 400), at(600, 720)], "High Street", 7)
  sketch = with_main(with_main(sketch, west_half), [at(600, 520), at(1100, 520)])
  expect meters_at(sketch, [9, 10]) == [0, 320]
}

test "an end meets each end that's in reach, though they aren't in reach of each other" {
  apart = with_main(with_main(lane_to_park(), west_half), [at(600, 544), at(1100, 544)])
  expect flags_of(with_main(apart, [at(600, 522), at(300, 700)])) == [park_is_barred]
}

test "a short stroke carries a road on from its end, though both its tips are in reach of that" {
  sketch = with_main(with_main(lane_to_park(), west_half), [at(600, 500), at(622, 500)])
  expect flags_of(sketch) == [park_is_barred]
}

test "a new road meets an end from an old saved map, which has no record of the pen" {
  var sketch = with_main(lane_to_park(), west_half)
  sketch.main_roads[0].tips.clear()
  expect flags_of(with_main(sketch, [at(600, 506), at(1100, 500)])) == [park_is_barred]
}

test "an end that's been rubbed out isn't met" {
  var sketch = with_main(sheet_with([]), [at(120, 496), at(600, 496)])
  roads.erase(edit sketch, [at(590, 496)], 16.0)
  sketch = with_main(sketch, [at(620, 496), at(1080, 496)])
  expect not sketch.streets.island_of(at(120, 496)).has(at(620, 496))
}

test "two roads that run together to their ends keep the stretch that they share" {
  first = with_main(sheet_with([]), [at(150, 243), at(100, 268)])
  expect with_main(first, [at(158, 225), at(100, 255)]).main_roads[0].corners().has(at(150, 243))
}

test "a main road that's drawn in two strokes has no ordinary street between them" {
  for paper in [sheet_with([]), sheet_with([mill_road])] {
    var sketch = with_main(paper, [at(120, 496), at(600, 496)])
    draw_main(edit sketch, [at(620, 496), at(1080, 496)], "Mill Road", 10)
    expect sketch.streets.pieces.all(piece => sketch.main_roads.any(it => it.pieces.has(piece)))
  }
}

test "a road that meets two ends at once stays whole" {
  var sketch = with_main(sheet_with([]), [at(100, 123), at(173, 117)])
  sketch = with_main(with_main(sketch, [at(100, 100), at(146, 114)]), [at(169, 106), at(100, 100)])
  expect sketch.main_roads.all(road => is_whole(road, sketch))
}

test "a road isn't cut back along a third one, for the sake of an end that it passes" {
  var sketch = with_main(sheet_with([[at(217, 111), at(248, 100)]]), [at(100, 100), at(225, 100)])
  sketch = with_main(with_main(sketch, [at(100, 100), at(255, 119)]), [at(272, 100), at(100, 100)])
  expect ends_in(sketch) == [(100, 100), (272, 100)]
}
