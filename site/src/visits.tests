import ./geometry { Point, Segment }
import ./helpers {
  at, barrier, drawn, flags_of, meters_at, one_street, place, river, sheet_with, with_main,
}
import ./sketch { Age, Barrier }
import ./units { meter }

fn visit(sketch: Sketch, point: Point, age: Age) -> Visit {
  with_place = Sketch { ..sketch, places: [place("Shop", point, age)] }
  visit_to(with_place.places[0], with_place, Network.of(with_place))
}

test "a place is flagged with the barrier that keeps it out of reach the longest" {
  (lane, bypass) =
    (barrier("Lane", at(300, 0), at(300, 800), 7), barrier("Bypass", at(500, 0), at(500, 800), 10))
  elsewhere = barrier("Elsewhere", at(0, 50), at(900, 50), 10)
  sketch = Sketch { ..one_street(), barriers: [elsewhere, lane, bypass] }
  expect visit(sketch, at(420, 400), 6) == :barred(Ban { name: "Lane", allowed_at: 7 })
  expect visit(sketch, at(420, 400), 7) == :reached(320 * meter)
  expect visit(sketch, at(580, 400), 6) == :barred(Ban { name: "Bypass", allowed_at: 10 })
}

// There's a way round the gate, and none round the river.
test "of barriers that open together, a map with nothing else blames the first that was drawn" {
  plain = Sketch {
    ..sheet_with([
      [at(600, 400), at(1000, 400)],
      [at(600, 400), at(600, 560)],
      [at(600, 560), at(760, 560)],
      [at(760, 560), at(760, 400)],
    ]),
    barriers: [
      Barrier { ..barrier("Gate", at(680, 360), at(680, 440), 10), kind: :limit },
      river(at(900, 100), at(900, 700), 10),
    ],
    places: [place("Pool", at(1000, 400), 6)],
  }

  with_road = with_main(plain, [at(100, 100), at(400, 100)])
  for (sketch, name) in [(plain, "Gate"), (with_road, "River")] {
    expect flags_of(sketch) == ["Pool: No permitted route at 6. {name} can't be crossed until 10."]
    expect meters_at(sketch, [9, 10]) == [0, 400]
  }
}

test "a barrier between a place and its street counts too" {
  railway = barrier("Railway", at(0, 410), at(1200, 410), none)
  expect visit(Sketch { ..one_street(), barriers: [railway] }, at(420, 430), 18)
    == :barred(Ban { name: "Railway", allowed_at: none })
}

test "a place is flagged if no street joins it to the doorstep" {
  sketch = Sketch {
    ..one_street(),
    streets: drawn([[at(100, 400), at(900, 400)], [at(100, 100), at(900, 100)]]),
  }

  expect visit(sketch, at(420, 100), 9) == :no_street
  expect visit(sketch, at(420, 700), 9) == :no_street
}

test "a gray street by a place doesn't cut it off from a joined one that's in reach" {
  sketch = Sketch {
    ..one_street(),
    streets: drawn([[at(100, 400), at(900, 400)], [at(400, 455), at(600, 455)]]),
  }

  expect visit(sketch, at(500, 430), 10) == :reached(400 * meter)

  // Here the joined street is much the nearer, over a road that they've crossed for years.
  lane = barrier("Lane", at(0, 405), at(1200, 405), 3)
  expect visit(Sketch { ..sketch, barriers: [lane] }, at(500, 410), 10) == :reached(400 * meter)
}

type Across = Int where 200 <= it <= 400
type Below = Int where 430 <= it <= 500
type Beside = Int where 360 <= it <= 448

// The gray streets are too far from the joined one to meet it. A door that's right on the corner of
// one belongs to it.
test "gray streets make no difference to a place that's in reach of a joined one" (
  grays: [(Across, Below, Across, Below); 2],
  door: (Across, Beside),
  wall: (Beside, Beside, Age?),
  age: Age,
) {
  joined = Sketch {
    ..one_street(),
    barriers: [barrier("", at(150, wall.0), at(450, wall.1), wall.2)],
  }

  var cluttered = copy joined
  for (x, y, to_x, to_y) in grays { cluttered.streets.draw([at(x, y), at(to_x, to_y)]) }
  point = at(door.0, door.1)
  answer = visit(joined, point, age)
  if answer is not :no_street and not cluttered.streets.pieces.any(it => it.ends_at(point)) {
    expect visit(cluttered, point, age) == answer
  }
}

// The claims are only about calls that return, and finding the barrier to blame can panic.
test "every place gets an answer, whatever barriers are in its way" (
  lines: [Segment; 3],
  barriers: [(Segment, Age?); 4],
  age: Age,
) {
  doorstep = at(600, 400)
  sketch = Sketch {
    name: "",
    doorstep,
    streets: drawn(lines.map(line => [doorstep, line.from, line.to])),
    barriers: barriers.map(((line, allowed_at)) => barrier("", line.from, line.to, allowed_at)),
  }

  for line in lines {
    answer = visit(sketch, line.to, age)
    if sketch.barriers.all(barrier => barrier.obstacle().allows(age)) {
      expect answer is not :barred(_)
    }

    if answer is :barred(ban) { expect ban.opens_at() > age }
  }
}
