import ./geometry { X }
import ./helpers { at, barrier, one_street, place }
import ./sketch { Bicycle, Sketch }

fn east_edge(dabs: [Dab]) -> F64 { dabs.map(dab => dab.stretch.ends().1.x).max() else 0.0 }

// Where each line of the fifth birthday's color has got to.
fn tips_at(share: F64, dabs: [Dab]) -> List<F64> {
  layer(dabs, [], :line, 5, 5, share).map(stretch => stretch.ends().1.x)
}

test "color seeps outward from the doorstep, whichever way the street was drawn" {
  east = Sketch { ..one_street(), places: [place("Shop", at(500, 400), 5)] }
  dabs = dabs_of(Territory.of(east), east)
  expect [0.0, 0.25, 1.0].map(share => tips_at(share, dabs).max()) == [none, 200.0, 500.0]

  west = dabs_of(Territory.of(Sketch { ..east, doorstep: at(900, 400) }), east)
  expect tips_at(0.25, west).min() == 800.0
}

test "the rest of a piece seeps on from where a ride stopped, whichever way the street runs" {
  for (door, shop, ends) in [(100, 116, (108.0, 112.0)), (900, 884, (892.0, 888.0))] {
    sketch = Sketch {
      ..one_street(),
      doorstep: at(X(door), 400),
      bicycle: Bicycle { age: 5, range_meters: 8 },
      places: [place("Shop", at(X(shop), 400), 6)],
    }

    wet = layer(dabs_of(Territory.of(sketch), sketch), [], :line, 6, 6, 0.5)
    expect wet.map(it => (it.ends().0.x, it.ends().1.x)) == [ends]
  }
}

test "the wash stays clear of a barrier until that may be crossed" {
  barriers = [barrier("Mill Road", at(510, 0), at(510, 800), 9)]
  sketch = Sketch { ..one_street(), barriers, places: [place("Shop", at(500, 400), 5)] }
  dabs = dabs_of(Territory.of(sketch), sketch)
  expect east_edge(dabs.filter(dab => dab.wash_age <= 8)) == 468.0
  expect east_edge(dabs.filter(dab => dab.wash_age <= 9)) == 500.0
}
