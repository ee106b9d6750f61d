// Short ways to write the sketches that tests use.
import ./atlas { Atlas }
import ./family { Family }
import ./geometry { Point, X, Y }
import ./roads
import ./sketch { Age, Barrier, Bicycle, Crossing, MainRoad, Place, Sketch }
import ./story
import ./streets { Streets }
import ./units { meter }

pub fn at(x: X, y: Y) -> Point { Point { x, y } }

pub fn drawn(lines: [List<Point>]) -> Streets {
  var streets = Streets()
  for line in lines { streets.draw(line) }
  streets
}

pub fn barrier(name: Str, from: Point, to: Point, allowed_at: Age?) -> Barrier {
  Barrier { name, kind: :road, line: [from, to], allowed_at }
}

pub fn river(from: Point, to: Point, allowed_at: Age?) -> Barrier {
  Barrier { ..barrier("River", from, to, allowed_at), kind: :water }
}

pub fn place(name: Str, point: Point, age: Age) -> Place {
  Place { name, kind: :other, point, age }
}

pub fn crossing(name: Str, point: Point, age: Age) -> Crossing { Crossing { name, point, age } }

// The meters of street that are colored at each of the ages. Each has to be a whole number, so that
// rounding can't hide a wrong answer.
pub fn meters_at(sketch: Sketch, ages: [Int]) -> List<Int> {
  territory = Atlas.of(sketch).territory
  lengths = ages.map(age => territory.length_at(age))
  expect lengths.filter(length => length % meter != 0) == []
  lengths.map(length => length / meter)
}

pub const cut_off = "No permitted route. No street joins it to the doorstep."

// What the page says of each place that's flagged.
pub fn flags_of(sketch: Sketch) -> List<Text> {
  var flags = List<Text>()
  for index, visit in Atlas.of(sketch).visits {
    flagged = sketch.places[index]
    if story.flag_on(flagged, visit) is some(flag) { flags.push("{flagged.name}: {flag}") }
  }

  flags
}

// A grown-up's sheet on which each unit is a meter, with the doorstep at (600, 400).
pub fn sheet_with(lines: [List<Point>]) -> Sketch {
  Sketch { name: "Ana", meters_across: 1200, streets: drawn(lines) }
}

pub const mill_road: List<Point> = [at(120, 496), at(1080, 496)]

pub fn draw_main(edit sketch: Sketch, line: [Point], name: Str, allowed_at: Age?) {
  if not roads.draw_main_road(edit sketch, line, name, allowed_at) { panic("it's long enough") }
}

// The sketch with Mill Road drawn along the line, which may be crossed at 10.
pub fn with_main(take sketch: Sketch, line: [Point]) -> Sketch {
  draw_main(edit sketch, line, "Mill Road", 10)
  sketch
}

// The corners that just one of the road's pieces comes to.
pub fn ends_of(road: MainRoad) -> List<Point> {
  corners = road.corners()
  corners.filter(corner => corners.count(it => it == corner) == 1)
}

// The ends of the newest main road, from west to east.
pub fn ends_in(sketch: Sketch) -> List<(Int, Int)> {
  road = sketch.main_roads.last() else panic("there's a main road")
  ends_of(road).map(end => (Int(end.x), Int(end.y))).sorted()
}

// The road is unbroken, and all of it is street.
pub fn is_whole(road: MainRoad, sketch: Sketch) -> Bool {
  var rest = copy road.pieces, reached = Set.of([road.pieces.key_at(0).from])
  while rest.keys().first_where(it => reached.has(it.from) or reached.has(it.to)) is some(piece) {
    rest.swap_remove(piece)
    reached.extend([piece.from, piece.to])
  }

  rest.is_empty() and sketch.streets.pieces.has_all(road.pieces)
}

// The street that runs south from the doorstep.
pub const lane: List<Point> = [at(600, 400), at(600, 720)]

pub fn lane_to_park() -> Sketch {
  Sketch { ..sheet_with([lane]), places: [place("Park", at(600, 720), 6)] }
}

pub fn town_places() -> List<Place> {
  [place("Shop", at(920, 470), 6), place("School", at(920, 522), 7), place("Park", at(600, 720), 8)]
}

// The lane goes across Mill Road to the park. The shop is on the near side, and the school on the
// far side.
pub fn town() -> Sketch {
  var sketch = with_main(Sketch { ..sheet_with([]), places: town_places() }, mill_road)
  roads.draw_street(edit sketch, lane)
  sketch
}

pub fn town_with_lights(from: Age) -> Sketch {
  var sketch = town()
  sketch.main_roads[0].crossings.push(crossing("The lights", at(280, 496), from))
  sketch
}

// Two streets run east under a railway, and the northern one has a footbridge.
pub fn by_the_railway() -> Sketch {
  railway = barrier("Railway", at(808, 100), at(808, 700), none)
  Sketch {
    ..sheet_with([[at(600, 400), at(1000, 400)], [at(600, 400), at(600, 464), at(1000, 464)]]),
    barriers: [Barrier { ..railway, crossings: [crossing("The footbridge", at(808, 400), 8)] }],
    places: [place("Pool", at(1000, 400), 6), place("Farm", at(1000, 464), 6)],
  }
}

// A town of equal blocks, where many routes are of the same length. Of its eight streets, the first
// four run down.
pub data Grid { block_width: Int, block_height: Int }
pub type Line = Int where 0 <= it <= 3
pub type YoungAge = Int where 4 <= it <= 8

pub fn Grid.crossroads(self, column: Int, row: Int) -> Point {
  at(X(100 + @block_width * column), Y(100 + @block_height * row))
}

pub fn Grid.on_street(self, street: Int, block: Int) -> Point {
  if street < 4 { @crossroads(street, block) } else { @crossroads(block, street - 4) }
}

pub fn Grid.street(self, street: Int) -> List<Point> {
  [@on_street(street, 0), @on_street(street, 3)]
}

// One street that runs 800 m east from the doorstep, on a sheet where each unit is a meter.
pub fn one_street() -> Sketch {
  Sketch {
    name: "Ana",
    meters_across: 1200,
    doorstep: at(100, 400),
    streets: drawn([[at(100, 400), at(900, 400)]]),
  }
}

// Ana's street has a shop at 160 m, a road at 200 m and a school at 480 m, and a side street to
// the north. Her son has only been 80 m, on a sheet of half the size.
pub fn ana_and_ben() -> Family {
  Family {
    parent: Sketch {
      ..one_street(),
      streets: drawn([[at(100, 400), at(900, 400)], [at(180, 400), at(180, 80)]]),
      barriers: [barrier("Mill Road", at(300, 0), at(300, 800), 8)],
      places: [place("School", at(580, 430), 7), place("Shop", at(260, 430), 5)],
      bicycle: Bicycle { age: 10, range_meters: 640 },
    },
    child: Sketch {
      ..one_street(),
      name: "Ben",
      age_now: 9,
      meters_across: 600,
      doorstep: at(900, 400),
      places: [place("Park", at(740, 430), 4)],
    },
  }
}

// Ana has two streets from her doorstep, 400 m to the east and 320 m to the south.
pub fn two_streets() -> Sketch { sheet_with([[at(600, 400), at(1000, 400)], lane]) }

// She also has all that isn't street: a place, a bicycle, a barrier, a main road and a crossing.
pub fn two_streets_and_more() -> Sketch {
  var sketch = with_main(two_streets(), lane)
  sketch.main_roads[0].crossings.push(crossing("The lights", at(600, 560), 7))
  sketch.barriers.push(barrier("Railway", at(808, 100), at(808, 700), none))
  sketch.places.push(place("Pool", at(620, 700), 5))
  sketch.bicycle = Bicycle { age: 9, range_meters: 300 }
  sketch
}

pub fn blank_ben() -> Sketch { Sketch { name: "Ben", age_now: 12, doorstep: at(300, 200) } }

// His own street ends at Ana's doorstep, and his park is at the end of one of hers.
pub fn ben_next_door() -> Sketch {
  Sketch {
    ..blank_ben(),
    meters_across: 1200,
    doorstep: at(200, 400),
    streets: drawn([[at(200, 400), at(600, 400)]]),
    places: [place("Park", at(600, 720), 7)],
  }
}
