import ./atlas { Atlas }
import ./geometry { X, Y }
import ./helpers { at, crossing, draw_main, place, sheet_with, town, town_with_lights, with_main }
import ./paint { Coat }
import ./sketch { Bicycle, all_ages }

type Line = ((F64, F64), (F64, F64))

fn shown(sketch: Sketch, coat: Coat, age: Age) -> List<Line> {
  atlas = Atlas.of(sketch)
  all_ages.flat_map(birthday => atlas.layer(coat, birthday, age, 1.0)).map(it => {
    (from, to) = it.ends()
    ((from.x, from.y), (to.x, to.y))
  })
}

// How far west and east the lines go that run along this y.
fn run_at(lines: [Line], y: F64) -> (F64, F64)? {
  xs = lines.filter(((from, to)) => from.1 == y and to.1 == y).flat_map(it => [it.0.0, it.1.0])
  (try xs.min(), try xs.max())
}

fn steps_across(lines: [Line]) -> List<Line> { lines.filter(((from, to)) => from.1 != to.1) }

test "before its age, a main road has color only on the side that's used, and then down the middle" {
  stripes = shown(town(), :stripe, 9)
  expect run_at(stripes, 490.0) == (600.0, 920.0) and stripes.size == 20
  expect run_at(shown(town(), :line, 9), 496.0) is none
  expect shown(town(), :stripe, 10) == []
  expect run_at(shown(town(), :line, 10), 496.0) == (600.0, 920.0)
}

test "no wash spreads over a main road before its age, even once its lights may be used" {
  ys = shown(town_with_lights(7), :wash, 9).flat_map(it => [it.0.1, it.1.1])
  expect ys.filter(y => y < 496.0).max() == 448.0 and ys.filter(y => y > 496.0).min() == 544.0
  expect run_at(shown(town_with_lights(7), :wash, 10), 496.0) == (280.0, 920.0)
}

test "color goes over at the lights, and back along the far side" {
  expect run_at(shown(town_with_lights(7), :stripe, 6), 502.0) is none
  stripes = shown(town_with_lights(7), :stripe, 7)
  expect run_at(stripes, 490.0) == (280.0, 920.0) and run_at(stripes, 502.0) == (280.0, 920.0)
  expect steps_across(stripes) == [((280.0, 490.0), (280.0, 502.0))]
}

test "a route doesn't wander over to the far side between two crossings" (a: X, b: X, door: X) {
  var sketch = Sketch { ..town(), places: [place("Shop", at(door, 470), 6)] }
  sketch.main_roads[0].crossings =
    [a, b, 600].map(x => crossing("", at(X((x / 16 * 16 + 8).clamp(120, 1080)), 496), 4))
  expect shown(sketch, :stripe, 9).all(((from, to)) => from.1 == 490.0 and to.1 == 490.0)
}

test "a ride's stripes stop at its range, on each side" {
  var sketch = Sketch { ..town(), places: [], bicycle: Bicycle { age: 8, range_meters: 500 } }
  sketch.main_roads[0].crossings.push(crossing("", at(760, 496), 9))
  expect run_at(shown(sketch, :stripe, 8), 490.0) == (196.0, 1004.0)
  expect run_at(shown(sketch, :stripe, 8), 502.0) is none
  expect run_at(shown(sketch, :stripe, 9), 502.0) == (516.0, 1004.0)
}

test "where main roads meet, a stripe keeps to its own quarter" {
  var sketch = Sketch { ..town(), places: [], bicycle: Bicycle { age: 6, range_meters: 2000 } }
  draw_main(edit sketch, [at(760, 112), at(760, 752)], "High Street", 8)
  ends = shown(sketch, :stripe, 7).flat_map(it => [it.0, it.1])
  expect ends.map(it => it.0).max() == 754.0 and ends.map(it => it.1).max() == 490.0
}

test "a birthday that only brings the far side is still played" {
  var sketch = Sketch { ..town_with_lights(7), places: [place("A", at(280, 470), 6)] }
  sketch.places.push(place("B", at(440, 522), 8))
  atlas = Atlas.of(sketch)
  expect atlas.growing_ages() == [6, 8] and atlas.territory.added_at(8) == 0
}

test "a stripe seeps on from the street that leads to it, and not at the same time" {
  atlas = Atlas.of(town())
  tips = [0.125, 0.5].map(
    share => (
      atlas.layer(:line, 6, 6, share).map(it => it.ends().1.y).max(),
      atlas.layer(:stripe, 6, 6, share).map(it => it.ends().1.x).max(),
    )
  )

  // The way to the shop is 96 down the lane, and then 320 along the road.
  expect tips == [(452.0, none), (496.0, 712.0)]
}

type Bend = Int where 300 <= it <= 500

test "round any bend, the stripes are unbroken, and clear of the middle of the road" (
  bends: [Bend; 2],
) {
  line = [at(200, 400), at(500, bends[0]), at(700, bends[1]), at(1000, 400)]
  var sketch = with_main(sheet_with([]), line)
  (sketch.doorstep, sketch.places) = (at(200, 380), [place("Shop", at(1000, 380), 6)])
  stripes = Atlas.of(sketch).layer(:stripe, 6, 6, 1.0).map(it => it.piece)
  expect stripes.size >= 48
  for index, stripe in stripes {
    expect index == 0 or stripe.to == stripes[index - 1].from
    expect sketch.main_roads[0].pieces.all(piece => piece.gap_to(stripe) >= 4.0)
  }
}
