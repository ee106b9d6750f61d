import ./geometry { Point, Segment }
import ./helpers { Grid, Line, YoungAge, at, barrier, drawn, meters_at, one_street, place }
import ./sketch { Barrier, Bicycle, Place }
import ./visits

test "a street counts once, however many routes use it" {
  places = [
    place("Shop", at(260, 400), 5),
    place("School", at(580, 420), 7),
    place("Park", at(580, 380), 7),
    place("Friend", at(420, 400), 9),
  ]

  expect meters_at(Sketch { ..one_street(), places }, [4, 5, 6, 7, 9]) == [0, 160, 160, 480, 480]
}

test "a place behind a barrier gets no color until the barrier may be crossed" {
  sketch = Sketch {
    ..one_street(),
    places: [place("School", at(580, 400), 6)],
    barriers: [barrier("Mill Road", at(300, 0), at(300, 800), 9)],
  }

  expect meters_at(sketch, [6, 8, 9]) == [0, 0, 480]
}

test "a bicycle takes in every permitted street in its range, and stops at a barrier" {
  sketch = Sketch {
    ..one_street(),
    streets: drawn([[at(100, 400), at(900, 400)], [at(260, 400), at(260, 80)]]),
    barriers: [barrier("Mill Road", at(350, 0), at(350, 800), 11)],
    bicycle: Bicycle { age: 8, range_meters: 400 },
  }

  expect meters_at(sketch, [7, 8, 10, 11]) == [0, 240 + 240, 480, 400 + 240]
}

test "the path from the doorstep takes nothing from a bicycle's range" {
  bicycle = Bicycle { age: 8, range_meters: 160 }
  expect meters_at(Sketch { ..one_street(), doorstep: at(100, 430), bicycle }, [8]) == [160]
}

test "a shortcut that opens is added, and the old way round is kept" {
  corners = [at(100, 400), at(100, 240), at(420, 240), at(420, 400), at(100, 400)]
  sketch = Sketch {
    ..one_street(),
    streets: drawn(geometry.segments_of(corners).map(side => [side.from, side.to])),
    barriers: [barrier("Mill Road", at(250, 350), at(250, 450), 8)],
    places: [place("School", at(420, 400), 6)],
  }

  expect meters_at(sketch, [6, 7, 8]) == [640, 640, 960]
}

test "a way that opens and is no shorter adds nothing, whichever street was drawn first" {
  north: List<List<Point>> = [[at(100, 400), at(100, 80)], [at(100, 80), at(420, 80)]]
  east: List<List<Point>> = [[at(100, 400), at(420, 400)], [at(420, 400), at(420, 80)]]
  for lines in [north + east, east + north] {
    sketch = Sketch {
      ..one_street(),
      streets: drawn(lines),
      barriers: [barrier("Mill Road", at(250, 350), at(250, 450), 8)],
      places: [place("School", at(420, 80), 6)],
    }

    expect meters_at(sketch, [6, 7, 8]) == [640, 640, 640]
  }
}

test "nothing is colored for a birthday that's still to come" {
  sketch = Sketch { ..one_street(), age_now: 8, places: [place("Pool", at(580, 400), 9)] }
  expect meters_at(sketch, [18]) == [0]
}

fn featured(places: List<Place>) -> Age? {
  Territory.of(Sketch { ..one_street(), places }).featured_birthday()
}

test "the featured birthday added the most street, and needn't have the longest trip" {
  expect featured([place("A", at(580, 400), 6), place("B", at(900, 400), 12)]) == 6
  expect featured([place("A", at(260, 400), 6), place("B", at(900, 400), 18)]) == 18
  expect featured([place("B", at(900, 400), 12), place("A", at(500, 400), 2)]) == 2
  expect featured([]) is none
}

// This knows nothing of links or of `touches`. A barrier runs down the whole sheet, and no color
// may be on it or beyond it too soon, whatever is drawn.
test "no color gets past a wall" (
  lines: [Segment; 4],
  stops: [Age; 4],
  allowed_at: Age?,
  bicycle: Bicycle?,
) {
  doorstep = at(100, 400)
  sketch = Sketch {
    name: "",
    doorstep,
    streets: drawn(lines.map(line => [doorstep, line.from, line.to])),
    barriers: [barrier("Wall", at(500, 0), at(500, 800), allowed_at)],
    places: List.filled_by(4, i => place("", lines[i].to, stops[i])),
    bicycle,
  }

  territory = Territory.of(sketch)
  for color in territory.colors {
    piece = territory.network.links[color.step.link].segment
    if max(piece.from.x, piece.to.x) >= 500 { expect color.age >= (allowed_at else 99) }
  }
}

const squares = Grid { block_width: 64, block_height: 64 }

test "on foot, a birthday adds street only if it brings a new place or a shorter way to one" (
  ranks: [u8; 8],
  closures: [(Line, Line, YoungAge); 4],
  stops: [(Line, Line, YoungAge); 2],
) {
  order = List.filled_by(8, street => street).sorted_by(street => ranks[street])
  sketch = Sketch {
    ..one_street(),
    doorstep: squares.crossroads(0, 0),
    streets: drawn(order.map(street => squares.street(street))),
    barriers: closures.map(((column, row, age)) => {
      corner = squares.crossroads(column, row)
      barrier("", at(corner.x + 24, corner.y - 20), at(corner.x + 24, corner.y + 20), age)
    }),
    places: stops.map(((column, row, age)) => place("", squares.crossroads(column, row), age)),
  }

  territory = Territory.of(sketch)
  for age in 4..=9 {
    has_news = sketch.places.any(it => {
      (before, now) = (Place { ..it, age: age - 1 }, Place { ..it, age })
      it.age == age
        or (it.age < age
          and visits.visit_to(now, sketch, territory.network)
            != visits.visit_to(before, sketch, territory.network))
    })

    if not has_news { expect territory.added_at(age) == 0 }
  }
}
