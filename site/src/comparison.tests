import ./helpers { ana_and_ben, at, one_street, place }
import ./sketch { MetersAcross }

const ana = Atlas.of(ana_and_ben().parent)
const ben = Atlas.of(ana_and_ben().child)

expect [3, 4, 5].map(age => larger(ana.territory, ben.territory, Age(age)))
  == [none, :child, :parent]

expect [4, 5, 8].map(age => farthest(ana, Age(age))) == [0, 160 * meter, 480 * meter]
expect farthest(ben, 9) == 80 * meter

test "together, the doorsteps meet and both territories fit, whatever the scales" (
  across: MetersAcross,
  age: Age,
) {
  child = Atlas.of(Sketch { ..ben.sketch, meters_across: across })
  shared = together(ana, child, age)
  for (atlas, who) in [(ana, Who.parent), (child, Who.child)] {
    placement = apart(atlas.sketch, who).toward(shared, 1.0)
    expect placement.locate(atlas.sketch.doorstep, atlas.sketch) == (shared.x, shared.y)

    // The view moves the sheet's corner, and scales the sheet from there.
    (left, top) = placement.locate(at(0, 0), atlas.sketch)
    size = placement.per_meter * atlas.sketch.scale()
    for spot in colored_spots(atlas, age) {
      (x, y) = (left + spot.x * size, top + spot.y * size)
      expect 69.9 < x < 1130.1 and 69.9 < y < 730.1
    }
  }
}

type Along = Int where 60 <= it <= 400
type Beside = Int where 352 <= it <= 448

test "together, every place that they've been to is in the picture, at each age" (
  doors: [(Along, Beside, Age); 3],
  across: MetersAcross,
  who: Who,
  oldest: Age,
) {
  places = doors.map(((x, y, age)) => place("", at(x, y), age))
  atlas = Atlas.of(Sketch { ..one_street(), meters_across: across, places })
  shared = if who is :parent { together(atlas, ben, oldest) } else { together(ben, atlas, oldest) }
  for age in 2..=oldest {
    for it in atlas.reached_by(age) {
      (x, y) = shared.locate(it.point, atlas.sketch)
      expect 69.9 < x < 1130.1 and 69.9 < y < 730.1
    }
  }
}

test "together, a meter is as long on one sketch as on the other" {
  // Ana's 480 m to the east and Ben's 80 m to the west fill the 1060 units between the margins.
  shared = together(ana, ben, 9)
  expect shared.locate(at(580, 400), ana.sketch).0.is_near(1130.0, 0.001)
  expect shared.locate(at(740, 400), ben.sketch).0.is_near(70.0, 0.001)
  expect shared.x.is_near(70.0 + 1060.0 / 7.0, 0.001)
}
