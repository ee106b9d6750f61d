// A barrier's round end closes a street whose middle it covers.
import test_tabs { css }
import ./geometry { Y }
import ./helpers { at, barrier, flags_of, meters_at, place, river, sheet_with }
import ./page_helpers { figure_at, open_alone }
import ./sketch { Barrier, BarrierKind, Sketch }

fn river_down(from: Y, to: Y) -> Barrier { river(at(808, from), at(808, to), none) }

fn pool_beyond(barriers: List<Barrier>) -> Sketch {
  places = [place("Pool", at(1000, 400), 6)]
  Sketch { ..sheet_with([[at(600, 400), at(1000, 400)]]), barriers, places }
}

test "a river closes a street that it hides, with both its ends or with one" {
  rivers: List<Barrier> = [river_down(100, 390), river_down(410, 700)]
  for sketch in [pool_beyond(rivers), pool_beyond(rivers[..1])] {
    expect flags_of(sketch) == ["Pool: No permitted route at 6. River is never to be crossed."]
    expect meters_at(sketch, [18]) == [0]
  }
}

test "a street that shows between two rivers stays open" {
  expect meters_at(pool_beyond([river_down(100, 380), river_down(420, 700)]), [6]) == [400]
}

// The end is 8.8 from the street, but 9.2 from the point of the grid that's nearest to that spot.
test "an end that only just covers a slanted street closes it" {
  var sketch = sheet_with([[at(600, 400), at(616, 403)]])
  sketch.places = [place("Pool", at(616, 403), 6)]
  sketch.barriers = [barrier("Fence", at(700, 200), at(605, 392), none)]
  expect meters_at(sketch, [18]) == [0]
}

test "each kind of barrier closes a street from just as far off as its end is drawn"
    with test_tabs {
  for kind in BarrierKind.all {
    width = if kind is :water { 24 } else { 18 }
    for (gap, figure) in [(width / 2, "0 m"), (width / 2 + 1, "400 m")] {
      tab = open_alone(pool_beyond([Barrier { ..river_down(100, Y(400 - gap)), kind }]))
      expect tab.attribute(css(".band"), "stroke-width") == "{width}"
      expect figure_at(tab, 18) == figure
      tab.close()
    }
  }
}
