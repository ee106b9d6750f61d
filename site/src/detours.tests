// When a barrier opens a shorter way to a place, whether that's colored too.
import test_tabs
import ./geometry { Point }
import ./helpers { at, place, road, sheet_with }
import ./page_helpers { figure_at, open_alone, text_of }
import ./sketch { Bicycle, Sketch }

with test_tabs

// Both ways round a square block. The second is about a meter shorter, and opens at 9.
fn wobbly_block() -> Sketch {
  Sketch {
    ..sheet_with([
      [at(600, 400), at(920, 400), at(920, 720)],
      [at(600, 400), at(601, 719), at(920, 720)],
    ]),
    barriers: [road("Mill Road", at(560, 560), at(640, 560), 9)],
    places: [place("Park", at(920, 400), 5), place("Shop", at(920, 720), 6)],
  }
}

test "a way that's a wobble shorter adds nothing, and isn't the featured birthday" {
  tab = open_alone(wobbly_block())
  expect [5, 6, 9].map(age => figure_at(tab, age)) == ["320 m", "640 m", "640 m"]
  expect text_of(tab, ".featured strong") == "Turning 5 added 320 m"
}

test "the route to another place still colors a way that saves too little" {
  var sketch = wobbly_block()
  sketch.places.push(place("Pool", at(920, 720), 11))
  tab = open_alone(sketch)
  expect [10, 11].map(age => figure_at(tab, age)) == ["640 m", "1.3 km"]
}

test "a bicycle still colors a way that saves too little" {
  tab = open_alone(Sketch { ..wobbly_block(), bicycle: Bicycle { age: 9, range_meters: 1000 } })
  expect [8, 9].map(age => figure_at(tab, age)) == ["640 m", "1.3 km"]
}

test "small savings add up, until together they reach a tenth" {
  sides: List<List<Point>> = [[at(600, 400), at(600, 700)], [at(1000, 400), at(1000, 700)]]
  rungs: List<List<Point>> = [
    [at(600, 700), at(1000, 700)],
    [at(600, 660), at(1000, 660)],
    [at(600, 620), at(1000, 620)],
  ]

  tab = open_alone(Sketch {
    ..sheet_with(sides + rungs),
    barriers: [road("A", at(800, 645), at(800, 675), 8), road("B", at(800, 580), at(800, 630), 10)],
    places: [place("Shop", at(1000, 400), 6)],
  })

  expect [6, 8, 10].map(age => figure_at(tab, age)) == ["1.0 km", "1.0 km", "1.4 km"]
  expect text_of(tab, ".places button") == "6 Shop 1.0 km"
}
