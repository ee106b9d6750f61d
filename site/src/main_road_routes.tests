// Where a route may go along, across and round a main road.
import ./atlas { Atlas }
import ./comparison { blend }
import ./geometry { Point, Segment, X, Y }
import ./helpers {
  at, crossing, draw_main, flags_of, lane, lane_to_park, meters_at, mill_road, place, sheet_with,
  town, town_places, town_with_lights, with_main,
}
import ./roads { draw_street }
import ./sketch { Age, Bicycle, MainRoad, Sketch }
import ./story
import ./units { meter }

fn routes_of(sketch: Sketch) -> List<Int?> {
  Atlas.of(sketch).visits
    .map(it => if it is :reached(length) { (length + meter / 2) / meter } else { none })
}

fn expect_mill_road_closed(sketch: Sketch) {
  expect meters_at(sketch, [5, 6, 9, 10]) == [0, 416, 416, 640]
  expect flags_of(sketch) == [
    "School: No permitted route at 7. Mill Road can't be crossed until 10.",
    "Park: No permitted route at 8. Mill Road can't be crossed until 10.",
  ]
}

test "the near side of a main road is walked at any age, however the road was drawn" {
  street_first = with_main(sheet_with([lane]), mill_road)
  traced = with_main(sheet_with([mill_road, lane]), [at(140, 496), at(1060, 496)])
  for sketch in [town(), street_first, traced] {
    expect_mill_road_closed(Sketch { ..sketch, places: town_places() })
  }
}

test "the lights lead to the far side, and a stretch counts once for both sides" {
  sketch = town_with_lights(7)
  expect routes_of(sketch) == [416, 1056, 960]
  expect meters_at(sketch, [6, 7, 8, 10]) == [416, 736, 960, 960]
  expect Atlas.of(sketch).territory.featured_birthday() == 6
}

test "lights that come later are named in the flag and the news" {
  atlas = Atlas.of(town_with_lights(9))
  expect flags_of(atlas.sketch)[0]
    == "School: No permitted route at 7. Mill Road can't be crossed until 9, at The lights."
  expect story.news_at(atlas, 9)[0] == "Allowed across: Mill Road, at The lights."
  expect story.news_at(atlas, 10) == ["Allowed across: Mill Road."]
  expect atlas.territory.featured_birthday() == 9 and atlas.territory.added_at(9) == 544 * meter
}

test "lights that are no earlier than their road change nothing" {
  for age in [Age(10), 12] {
    expect_mill_road_closed(town_with_lights(age))
    expect story.news_at(Atlas.of(town_with_lights(age)), age)
      == story.news_at(Atlas.of(town()), age)
  }
}

test "a bicycle keeps to its side, and crosses at a crossing" {
  var sketch = Sketch { ..town(), places: [], bicycle: Bicycle { age: 8, range_meters: 500 } }
  expect meters_at(sketch, [8, 10]) == [904, 1128]
  expect meters_at(Sketch { ..sketch, bicycle: Bicycle { age: 8, range_meters: 2000 } }, [8, 10])
    == [1056, 1280]
  sketch.main_roads[0].crossings.push(crossing("", at(760, 496), 7))
  expect meters_at(sketch, [8]) == [988]
}

test "a route may go round an end that's on another street" {
  var sketch = Sketch { ..town(), places: town_places()[..2] }
  draw_street(edit sketch, [at(1080, 400), at(1080, 592)])
  expect routes_of(sketch) == [416, 736] and meters_at(sketch, [7]) == [576]
}

test "a door on a main road's line is just above it, or just left of one that runs straight up" {
  for shift in [0, 5] {
    places = [place("Shop", at(920, 374), 6), place("School", at(920, 426), 7)]
    var level = with_main(Sketch { ..sheet_with([]), places }, [at(120, 400), at(1080, 400)])
    level.doorstep = at(X(600 + shift), 400)
    expect routes_of(level) == [320, none]

    upright = with_main(sheet_with([]), [at(600, 720), at(600, 80)])
    doors = [574, 600, 626].map(x => place("", at(X(x), Y(80 + shift)), 6))
    expect routes_of(Sketch { ..upright, doorstep: at(600, Y(400 + shift)), places: doors })
      == [320, 320, none]
  }
}

test "a door past a dead end belongs to the side that it's on" {
  places = [495, 496, 497].map(y => place("", at(1110, Y(y)), 6))
  expect routes_of(Sketch { ..town(), places }) == [576, 576, none]
}

test "a door's path doesn't go over a main road to a nearer corner" {
  var sketch = Sketch { ..town(), places: [place("School", at(608, 498), 7)] }
  draw_street(edit sketch, [at(600, 480), at(700, 470)])
  expect routes_of(sketch) == [none]
}

test "where main roads meet, each is crossed at its own age, and a crossing opens just one" {
  var sketch = Sketch { ..town(), places: town_places()[..2] }
  draw_main(edit sketch, [at(760, 112), at(760, 752)], "High Street", 8)
  school = "School: No permitted route at 7. Mill Road can't be crossed until 10."
  expect flags_of(sketch)
    == ["Shop: No permitted route at 6. High Street can't be crossed until 8.", school]
  sketch.main_roads[1].crossings.push(crossing("", at(760, 496), 6))
  expect flags_of(sketch) == [school] and meters_at(sketch, [6]) == [416]
}

test "going round the end of one main road means crossing the one that it ends on" {
  var sketch = Sketch { ..town(), places: town_places()[1..2] }
  draw_main(edit sketch, [at(1080, 304), at(1080, 688)], "High Street", 8)
  expect flags_of(sketch)
    == ["School: No permitted route at 7. High Street can't be crossed until 8."]
}

test "where main roads overlap, both must allow it" {
  var sketch = Sketch { ..town_with_lights(7), places: town_places()[1..2] }
  draw_main(edit sketch, mill_road, "The bypass", 9)
  expect flags_of(sketch)
    == ["School: No permitted route at 7. The bypass can't be crossed until 9."]
  expect meters_at(sketch, [8, 9]) == [0, 736]
}

test "of two main roads that open together, the flag doesn't name one that had lights" {
  var sketch = Sketch { ..town_with_lights(7), places: town_places()[1..2] }
  draw_main(edit sketch, [at(760, 112), at(760, 752)], "High Street", 10)
  expect flags_of(sketch)
    == ["School: No permitted route at 7. High Street can't be crossed until 10."]
}

test "a later street is no way across, and nor is a gap that's rubbed out" {
  var sketch = town()
  draw_street(edit sketch, [at(448, 400), at(448, 600)])
  roads.erase(edit sketch, [at(280, 496)], 16.0)
  expect_mill_road_closed(sketch)
}

type Across = Int where 500 <= it <= 700
type Down = Int where 300 <= it <= 500
type Bend = Int where 370 <= it <= 430

// A line from the spot up to the sheet's top goes over the road an odd number of times.
fn is_below(x: F64, y: F64, road: MainRoad) -> Bool {
  road.pieces.count(it => {
    share = (x - F64(it.from.x)) / F64(it.to.x - it.from.x)
    0.0 < share < 1.0 and F64(it.from.y) + share * F64(it.to.y - it.from.y) < y
  }) % 2 == 1
}

// Where streets are crowded, one can poke over a road and have no junction with it.
fn dips_below(piece: Segment, road: MainRoad) -> Bool {
  (from, to) = (piece.from, piece.to)
  [0.001, 0.1, 0.3, 0.5, 0.7, 0.9, 0.999].any(share => {
    (x, y) = (blend(F64(from.x), F64(to.x), share), blend(F64(from.y), F64(to.y), share))
    is_below(x - 1e-10, y - 1e-7, road)
  })
}

// The pieces that lead to the doorstep, if those that dip below the road are left out.
fn near_side_of(road: MainRoad, sketch: Sketch) -> Set<Segment> {
  var rest = sketch.streets.pieces.filter(it => road.pieces.has(it) or not dips_below(it, road))
  var reached = Set.of([sketch.doorstep]), found = Set<Segment>()
  while rest.keys().first_where(it => reached.has(it.from) or reached.has(it.to)) is some(piece) {
    rest.swap_remove(piece)
    found.add(piece)
    reached.extend([piece.from, piece.to])
  }

  found
}

// This knows nothing of bearings or sides. The streets are crowded round the road's bends, and some
// are there before it. A bicycle goes everywhere that it may.
test "before its age, color fills a main road's near side and never gets to the far side" (
  bends: [Bend; 3],
  lines: [(Across, Down, Across, Down); 8],
  allowed_at: Age?,
) {
  var sketch = sheet_with([[at(600, 200), at(600, 600)]])
  sketch.doorstep = at(600, 200)
  sketch.bicycle = Bicycle { age: 2, range_meters: 60_000 }
  line = [at(400, 400), at(540, bends[0]), at(600, bends[1]), at(660, bends[2]), at(800, 400)]
  for index, (x, y, to_x, to_y) in lines {
    if index == 4 { draw_main(edit sketch, line, "", allowed_at) }
    draw_street(edit sketch, [at(x, y), at(to_x, to_y)])
  }

  territory = Atlas.of(sketch).territory
  early = territory.colors.filter(color => color.age < (allowed_at else 99))
  colored = Set.of(early.map(color => territory.network.links[color.step.link].segment))
  near_side = near_side_of(sketch.main_roads[0], sketch)
  expect colored.difference(near_side).keys() == []
  if allowed_at != 2 { expect near_side.difference(colored).keys() == [] }
}

// This knows nothing of ends. No street goes far enough east to pass the road without meeting it.
test "whatever streets are drawn or added, a closed road's far side is reached only past a mark" (
  lines: [(Across, Down, Across, Down, Bool); 6],
) {
  var sketch = with_main(sheet_with([[at(600, 100), at(600, 700)]]), [at(300, 400), at(700, 400)])
  sketch.doorstep = at(600, 100)
  sketch.places = [place("Park", at(600, 700), 6)]
  for (x, y, to_x, to_y, is_theirs) in lines {
    line: List<Point> = [at(x, y), at(to_x, to_y)]
    if is_theirs {
      roads.merge_streets(edit sketch, sheet_with([line]).streets)
    } else {
      draw_street(edit sketch, line)
    }
  }

  if flags_of(sketch).is_empty() { expect not Atlas.of(sketch).ways_round[0].is_empty() }
}

test "a road that's rubbed back to a junction is a way round there, until it's drawn on" {
  var sketch = with_main(lane_to_park(), [at(100, 500), at(1100, 500)])
  roads.erase(edit sketch, [at(630, 500)], 16.0)
  expect routes_of(sketch) == [320] and Atlas.of(sketch).ways_round[0].keys() == [at(600, 500)]
  mended = with_main(sketch, [at(600, 505), at(660, 500)])
  expect routes_of(mended) == [none] and Atlas.of(mended).ways_round.all(it => it.is_empty())
}

test "two roads that lie on each other, and stop together on a street, are both a way round" {
  line = [at(120, 496), at(600, 496)]
  atlas = Atlas.of(with_main(with_main(lane_to_park(), line), line))
  expect routes_of(atlas.sketch) == [320]
  expect atlas.ways_round.map(ends => ends.keys()) == [[at(600, 496)], [at(600, 496)]]
}
