import ./geometry { Y }
import ./sketch { Barrier }
import ./helpers { at, barrier, drawn, one_street, place }
import ./units { meter }

fn opens_at(street: Segment, barriers: List<Barrier>) -> Int {
  opening_age(street, Sketch { name: "", barriers })
}

test "a link opens when the last barrier across it does" {
  street = Segment { from: at(0, 50), to: at(100, 50) }
  (early, late) = (barrier("A", at(20, 0), at(20, 99), 6), barrier("B", at(60, 0), at(60, 99), 9))
  expect opens_at(street, []) == 0
  expect opens_at(street, [late, early]) == 9
  expect opens_at(street, [early, barrier("Short", at(60, 0), at(60, 40), 12)]) == 6
  expect opens_at(street, [early, Barrier { ..late, allowed_at: none }]) == never_opens
}

test "either end of a barrier closes a street whose middle is under it" {
  street = Segment { from: at(0, 50), to: at(100, 50) }
  for (y, age) in [(49, 12), (41, 12), (40, 0)] {
    expect opens_at(street, [barrier("Short", at(60, 0), at(60, Y(y)), 12)]) == age
    expect opens_at(street, [barrier("Short", at(60, Y(y)), at(60, 0), 12)]) == age
  }
}

test "lengths follow the sheet's scale" {
  expect Network.of(one_street()).links.sum(link => link.length) == 800 * meter
  expect Network.of(Sketch { ..one_street(), meters_across: 3000 }).links.sum(link => link.length)
    == 2000 * meter
}

fn paths_of(sketch: Sketch) -> List<Segment> {
  Network.of(sketch).links.filter(link => not link.is_street).map(link => link.segment)
}

test "a place near a street gets a path, and one far from any doesn't" {
  places = [
    place("Near", at(260, 430), 5), place("Far", at(260, 460), 5), place("On", at(260, 400), 5),
  ]
  expect paths_of(Sketch { ..one_street(), places })
    == [Segment { from: at(260, 400), to: at(260, 430) }]
}

test "a path keeps to its own side of a barrier, though a street on the other is closer" {
  sketch = Sketch {
    ..one_street(),
    streets: drawn([
      [at(100, 400), at(900, 400)],
      [at(100, 460), at(900, 460)],
      [at(900, 400), at(900, 460)],
    ]),
    barriers: [barrier("Main Road", at(0, 410), at(1200, 410), 9)],
    places: [place("Shop", at(260, 420), 5)],
  }

  expect paths_of(sketch) == [Segment { from: at(260, 460), to: at(260, 420) }]
}

test "a path reaches a door that's 48 from a corner, and not 49" {
  for (y, count) in [(448, 1), (449, 0)] {
    expect paths_of(Sketch { ..one_street(), places: [place("Shop", at(260, Y(y)), 5)] }).size
      == count
  }
}

test "a slanting street is as long as Pythagoras says" {
  sketch = Sketch { ..one_street(), meters_across: 2400, streets: drawn([[at(0, 0), at(12, 16)]]) }
  expect Network.of(sketch).links.map(link => Int(link.length)) == [40 * meter]
}
