import ./atlas { Atlas }
import ./geometry { Y }
import ./helpers { at, barrier, by_the_railway, crossing, flags_of, meters_at, place }
import ./sketch { Bicycle }
import ./story

test "a footbridge opens one spot of a railway, from its own age" {
  sketch = by_the_railway()
  expect flags_of(sketch) == [
    "Pool: No permitted route at 6. Railway can't be crossed until 8, at The footbridge.",
    "Farm: No permitted route at 6. Railway is never to be crossed.",
  ]
  expect meters_at(sketch, [7, 8, 18]) == [0, 400, 400]
  expect story.news_at(Atlas.of(sketch), 8)
    == ["Allowed across: Railway, at The footbridge.", "First time alone: Pool."]
}

test "a footbridge doesn't open another barrier at the same spot" {
  var sketch = by_the_railway()
  sketch.barriers.push(barrier("River", at(812, 100), at(812, 700), 12))
  expect flags_of(sketch)[0] == "Pool: No permitted route at 6. River can't be crossed until 12."
  expect meters_at(sketch, [8, 11, 12]) == [0, 0, 400]
}

test "a bicycle goes over a footbridge" {
  sketch = Sketch { ..by_the_railway(), places: [], bicycle: Bicycle { age: 7, range_meters: 250 } }

  expect meters_at(sketch, [7, 8]) == [192 + 250, 250 + 250]
}

test "a crossing that's no earlier than its barrier changes nothing, and isn't news" {
  for age in [Age(7), 8] {
    var sketch = by_the_railway()
    sketch.barriers[0].allowed_at = age
    expect flags_of(sketch)[0]
      == "Pool: No permitted route at 6. Railway can't be crossed until {age}."
    expect all_of(sketch) == [Ban { name: "Railway", allowed_at: age }]
  }
}

test "a crossing opens a piece that passes 14 from it, and not 15" {
  for (y, age) in [(414, 8), (415, never_opens), (386, 8), (385, never_opens)] {
    piece = Segment { from: at(800, Y(y)), to: at(816, Y(y)) }
    expect opening_age(piece, by_the_railway()) == age
  }
}

test "of two crossings at one spot, the earlier opens it" {
  var sketch = by_the_railway()
  sketch.barriers[0].crossings.push(crossing("The subway", at(808, 400), 7))
  expect flags_of(sketch)[0].ends_with("until 7, at The subway.")
}

// The short way to the farm goes under the railway, but the footbridge was open all along.
test "of two barriers that open together, the flag names the one that there's no way round" {
  var sketch = by_the_railway()
  sketch.streets.draw([at(880, 400), at(880, 464)])
  sketch.doorstep = at(700, 464)
  sketch.places = [place("Farm", at(1000, 464), 9)]
  sketch.barriers[0].allowed_at = 12
  sketch.barriers.push(barrier("River", at(940, 100), at(940, 700), 12))
  expect flags_of(sketch) == ["Farm: No permitted route at 9. River can't be crossed until 12."]
}
