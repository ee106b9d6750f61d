// How far a bicycle's color goes, on sheets whose pieces of street are long.
import test_tabs { role }
import ./atlas { Atlas }
import ./family { Family }
import ./geometry { Point }
import ./helpers { at, barrier, place, sheet_with }
import ./network { Link, Network }
import ./page_helpers { figure_at, has_style, open_alone, open_with, show_age, span_of, text_of }
import ./sketch { Age, Bicycle, MetersAcross, Sketch }
import ./territory { Territory }
import ./units { meter }

with test_tabs

fn ridden(lines: [List<Point>], range_meters: u16) -> Sketch {
  Sketch { ..sheet_with(lines), meters_across: 20_000, bicycle: Bicycle { age: 9, range_meters } }
}

const east: List<Point> = [at(600, 400), at(1150, 400)]

test "the same ride is the same size on a wide sheet as on a narrow one" {
  parent = ridden([east], 500)
  tab = open_with(Family { parent, child: Sketch { ..parent, name: "Ben", meters_across: 1200 } })
  expect figure_at(tab, 9) == "500 m" and span_of(tab, ".line") == (600, 630)
  tab.click(role(:tab, "Ben"))
  expect figure_at(tab, 9) == "500 m" and span_of(tab, ".line") == (600, 1100)

  tab.click(role(:tab, "Together"))
  expect text_of(tab, ".verdict") == "At 9, their worlds were the same size."
  expect text_of(tab, ".measure p") == "Ana 500 m | Ben 500 m | Ana 500 m | Ben 500 m"
}

test "a ride that's shorter than one piece counts" {
  tab = open_alone(ridden([east], 200))
  expect figure_at(tab, 9) == "200 m" and span_of(tab, ".line") == (600, 612)
}

test "as the crow flies, a ride ends at its range and not at the nearest point of the grid" {
  parent = ridden([[at(600, 400), at(900, 700)]], 300)
  tab = open_with(Family { parent, child: Sketch { name: "Ben" } })
  tab.click(role(:tab, "Together"))
  expect text_of(tab, ".measure p") == "Ana 300 m | Ben 0 m | Ana 300 m | Ben 0 m"
}

test "a piece that a closed barrier touches has no color at all" {
  barriers = [barrier("Mill Road", at(624, 300), at(624, 500), 12)]
  tab = open_alone(Sketch { ..ridden([east], 500), barriers })
  expect figure_at(tab, 12) == "500 m" and span_of(tab, ".line") == (600, 630)
  expect figure_at(tab, 9) == "267 m" and span_of(tab, ".line") == (600, 616)
}

test "a walk past the end of a ride adds only the rest of the piece" {
  places = [place("Shop", at(660, 400), 12)]
  tab = open_alone(Sketch { ..ridden([[at(600, 400), at(660, 400)]], 600), places })
  expect figure_at(tab, 9) == "600 m" and span_of(tab, ".line") == (600, 636)
  show_age(tab, 12)
  expect text_of(tab, ".figure") == "1.0 km of street +400 m"
  expect span_of(tab, ".line") == (600, 660)
  expect text_of(tab, ".featured strong") == "Turning 9 added 600 m"
  expect has_style(tab, ".column:nth-child(11) .bar", "height: 66.7%")
}

test "color that comes into a piece from both ends counts once" {
  corners = [at(600, 400), at(544, 506), at(656, 506), at(600, 400)]
  sides: List<List<Point>> = List.filled_by(3, i => [corners[i], corners[i + 1]])
  for (range, figure) in [(2500, "5.0 km"), (2900, "5.8 km"), (3000, "5.9 km")] {
    tab = open_alone(ridden(sides, u16(range)))
    expect figure_at(tab, 9) == figure
    tab.close()
  }
}

test "along one street, a ride is as long as its range, whatever the sheet's width" (
  end: Point,
  meters_across: MetersAcross,
  range_meters: u16,
) {
  sketch = Sketch { ..ridden([[at(600, 400), end]], range_meters), meters_across }
  territory = Territory.of(sketch)
  street = territory.network.links.sum(link => Int(link.length))
  expect territory.length_at(9) == min(Int(range_meters) * meter, street)
}

// How much of the range is left at each corner that a ride gets to. This knows nothing of surveys.
fn range_left(network: Network, age: Int, range: Int) -> Map<Point, Int> {
  var left = Map<Point, Int>(), pending: List<(Point, Int)> = [(network.nodes[0].point, range)]
  while pending.pop() is some((corner, rest)) {
    if rest <= (left.get(corner) else 0) { continue }
    left[corner] = rest
    for link in network.links {
      if link.opens_at > age { continue }
      if link.segment.from == corner { pending.insert(0, (link.segment.to, rest - link.length)) }
      if link.segment.to == corner { pending.insert(0, (link.segment.from, rest - link.length)) }
    }
  }

  left
}

fn is_walked(link: Link, on_foot: Atlas, age: Int) -> Bool {
  on_foot.dabs.any(dab => {
    piece = dab.stretch.piece
    dab.age <= age and (piece == link.segment or piece.reversed() == link.segment)
  })
}

type Offset = Int where 0 <= it <= 12
type Near = (Offset, Offset)
type Year = Int where 4 <= it <= 8
type Percent = Int where 1 <= it <= 40

fn near(it: Near) -> Point { at(480 + 20 * it.0, 280 + 20 * it.1) }

// Each street is a loop from the doorstep, and the range is a share of the sheet's width, so color
// often comes into a piece from both ends, and on several birthdays.
test "at every age, a world is what's walked and what's in the bicycle's range, each counted once" (
  loops: [(Near, Near); 2],
  walls: [(Near, Near, Year?); 2],
  stop_ages: [Year; 2],
  from_age: Year,
  range: Percent,
  meters_across: MetersAcross,
) {
  home = at(600, 400)
  walking = Sketch {
    ..sheet_with(loops.map(((a, b)) => [home, near(a), near(b), home])),
    age_now: 8,
    meters_across,
    barriers: walls.map(((a, b, age)) => barrier("", near(a), near(b), age.map(it => Age(it)))),
    places: List.filled_by(2, i => place("", near(loops[i].0), stop_ages[i])),
  }

  range_meters = u16(meters_across * range / 100)
  on_foot = Atlas.of(walking)
  atlas = Atlas.of(Sketch { ..walking, bicycle: Bicycle { age: from_age, range_meters } })
  network = atlas.territory.network
  var added = 0
  for age in 3..=8 {
    left = range_left(network, age, if age < from_age { 0 } else { Int(range_meters) * meter })
    expected = network.links.filter(link => link.opens_at <= age).sum(link => {
      ride = (left.get(link.segment.from) else 0) + (left.get(link.segment.to) else 0)
      if is_walked(link, on_foot, age) { Int(link.length) } else { min(ride, link.length) }
    })

    added += atlas.territory.added_at(age)
    expect atlas.territory.length_at(age) == expected and added == expected
  }
}
