// When a barrier opens a shorter way to a place, whether that's colored too.
import test_tabs
import ./geometry { Point, X, Y }
import ./helpers { at, barrier, place, sheet_with }
import ./page_helpers { figure_at, open_alone, text_of }
import ./sketch { Age, Bicycle, Sketch, all_ages }
import ./territory { Territory }
import ./units { meter }

with test_tabs

// Both ways round a square block. The second is about a meter shorter, and opens at 9.
fn wobbly_block() -> Sketch {
  Sketch {
    ..sheet_with([
      [at(600, 400), at(920, 400), at(920, 720)],
      [at(600, 400), at(601, 719), at(920, 720)],
    ]),
    barriers: [barrier("Mill Road", at(560, 560), at(640, 560), 9)],
    places: [place("Park", at(920, 400), 5), place("Shop", at(920, 720), 6)],
  }
}

test "a way that's a wobble shorter adds nothing, and isn't the featured birthday" {
  tab = open_alone(wobbly_block())
  expect [5, 6, 9].map(age => figure_at(tab, age)) == ["320 m", "640 m", "640 m"]
  expect text_of(tab, ".featured strong") == "Turning 5 added 320 m"
}

test "the route to another place still colors a way that saves too little" {
  var sketch = wobbly_block()
  sketch.places.push(place("Pool", at(920, 720), 11))
  tab = open_alone(sketch)
  expect [10, 11].map(age => figure_at(tab, age)) == ["640 m", "1.3 km"]
}

test "a bicycle still colors a way that saves too little" {
  tab = open_alone(Sketch { ..wobbly_block(), bicycle: Bicycle { age: 9, range_meters: 1000 } })
  expect [8, 9].map(age => figure_at(tab, age)) == ["640 m", "1.3 km"]
}

test "small savings add up, until together they reach a tenth" {
  sides: List<List<Point>> = [[at(600, 400), at(600, 700)], [at(1000, 400), at(1000, 700)]]
  rungs: List<List<Point>> = [
    [at(600, 700), at(1000, 700)],
    [at(600, 660), at(1000, 660)],
    [at(600, 620), at(1000, 620)],
  ]

  tab = open_alone(Sketch {
    ..sheet_with(sides + rungs),
    barriers: [
      barrier("A", at(800, 645), at(800, 675), 8),
      barrier("B", at(800, 580), at(800, 630), 10),
    ],
    places: [place("Shop", at(1000, 400), 6)],
  })

  expect [6, 8, 10].map(age => figure_at(tab, age)) == ["1.0 km", "1.0 km", "1.4 km"]
  expect text_of(tab, ".places button") == "6 Shop 1.0 km"
}

// The doorstep and a shop are at the top of a ladder, or `setback` from it. The way between them is
// 384 m by the top rung, and 64 m more by each rung below. Each rung has a barrier across it.
fn ladder(rungs_open_at: [Age?], shop_age: Age, setback: Int) -> Sketch {
  var sketch = sheet_with([[at(600, 400), at(600, 784)], [at(984, 400), at(984, 784)]])
  for rung, age in rungs_open_at {
    y = 400 + 32 * rung
    sketch.streets.draw([at(600, Y(y)), at(984, Y(y))])
    sketch.barriers.push(barrier("", at(800, Y(y - 5)), at(800, Y(y + 5)), age))
  }

  sketch.doorstep = at(X(600 - setback), 400)
  sketch.places = [place("Shop", at(X(984 + setback), 400), shop_age)]
  sketch
}

test "a way that's just a tenth shorter is colored, whether or not the doors have paths" {
  for setback in [0, 20] {
    // The ways are 640 m and 576 m.
    territory = Territory.of(ladder([none, none, none, 8, 2], 6, setback))
    expect [7, 8].map(age => territory.length_at(age)) == [640 * meter, (640 + 384) * meter]
  }
}

type Years = Int where 0 <= it <= 2

test "a later way is colored just when it's a tenth shorter than the last that was" (
  waits: [Years; 12],
  shop_age: Age,
  has_paths: Bool,
) {
  // The rungs open from the bottom up, so that the way keeps getting a little shorter.
  rungs_open_at = List.filled_by(12, rung => Age.of(2 + waits[rung..].sum(years => Int(years))))
  territory = Territory.of(ladder(rungs_open_at, shop_age, if has_paths { 20 } else { 0 }))
  var last_way: Int? = none, meters = 0
  for age in all_ages {
    if age >= shop_age and rungs_open_at.find_where(it => (it else 99) <= age) is some(rung) {
      way = 384 + 64 * rung
      if last_way is none {
        (last_way, meters) = (way, way)
      } else if last_way is some(last) and 10 * (last - way) >= last {
        (last_way, meters) = (way, meters + 384)
      }
    }

    expect territory.length_at(age) == meters * meter
  }
}
