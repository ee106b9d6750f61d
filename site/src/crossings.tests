import ./geometry { X, Y }
import ./helpers {
  at, barrier, by_the_railway, crossing, flags_of, mill_road, one_street, place, sheet_with, town,
  with_main,
}

fn spots_near(x: X, y: Y, sketch: Sketch) -> List<(Text, Int, Int)> {
  sites_near(at(x, y), sketch)
    .map(it => (Text(sketch.obstacle(it.owner).name), Int(it.point.x), Int(it.point.y)))
}

test "a tap within 26 of a main road sits at its nearest corner" {
  expect spots_near(287, 522, town()) == [("Mill Road", 280, 496)]
  expect spots_near(289, 470, town()) == [("Mill Road", 296, 496)]
  expect spots_near(280, 523, town()) == [] and spots_near(600, 420, town()) == []
}

test "a tap that's midway between two corners takes the left one, whichever way the road was drawn" {
  for line in [mill_road, mill_road.reversed()] {
    expect spots_near(288, 496, with_main(sheet_with([]), line)) == [("Mill Road", 280, 496)]
  }
}

test "a tap on a barrier has to be within 26 of where a street meets it" {
  sketch = by_the_railway()
  expect spots_near(808, 374, sketch) == [("Railway", 808, 400)]
  expect spots_near(808, 373, sketch) == [] and spots_near(835, 400, sketch) == []
  expect spots_near(800, 445, sketch).map(it => it.2) == [464]
}

test "all that's in reach is offered, from the nearest on" {
  sketch = Sketch { ..town(), barriers: [barrier("River", at(300, 0), at(300, 800), none)] }
  expect spots_near(290, 500, sketch) == [("Mill Road", 296, 496), ("River", 300, 496)]
}

test "a barrier meets a street that it only covers with its end, or that it runs along" {
  for (from, to) in [(at(300, 0), at(300, 394)), (at(292, 400), at(600, 400))] {
    sketch = Sketch { ..one_street(), barriers: [barrier("Fence", from, to, none)] }
    expect spots_near(280, 400, sketch) == [("Fence", from.x, 400)]
  }
}

type Along = Int where 280 <= it <= 320
type Stop = Int where 392 <= it <= 420

test "a crossing opens the street that was tapped, wherever the barrier stops" (
  x: Along,
  stop: Stop,
  tap: Along,
) {
  var sketch = Sketch { ..one_street(), places: [place("Shop", at(580, 400), 6)] }
  sketch.barriers = [barrier("Fence", at(x, 0), at(x, stop), none)]
  expect flags_of(sketch).size == 1
  site = sites_near(at(tap, 400), sketch).first() else return
  over(edit sketch, site.owner).push(crossing("Gate", site.point, 6))
  expect flags_of(sketch) == []
}
