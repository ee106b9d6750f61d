// How far a bicycle's color goes, on sheets whose pieces of street are long.
import test_tabs { role, wait }
import ./family { Family }
import ./geometry { Point }
import ./helpers { at, place, road, sheet_with }
import ./page_helpers { figure_at, has_style, open_alone, open_with, span_of, text_of }
import ./sketch { Bicycle, Sketch }

with test_tabs

fn ridden(lines: [List<Point>], range_meters: u16) -> Sketch {
  Sketch { ..sheet_with(lines), meters_across: 20_000, bicycle: Bicycle { age: 9, range_meters } }
}

const east: List<Point> = [at(600, 400), at(1150, 400)]

test "the same ride is the same size on a wide sheet as on a narrow one" {
  parent = ridden([east], 500)
  tab = open_with(Family { parent, child: Sketch { ..parent, name: "Ben", meters_across: 1200 } })
  expect figure_at(tab, 9) == "500 m" and span_of(tab, ".line") == (600, 630)
  tab.click(role(:tab, "Ben"))
  expect figure_at(tab, 9) == "500 m" and span_of(tab, ".line") == (600, 1100)

  tab.click(role(:tab, "Together"))
  expect text_of(tab, ".verdict") == "At 9, their worlds were the same size."
  expect text_of(tab, ".measure p") == "Ana 500 m | Ben 500 m | Ana 500 m | Ben 500 m"
}

test "a ride that's shorter than one piece counts" {
  tab = open_alone(ridden([east], 200))
  expect figure_at(tab, 9) == "200 m" and span_of(tab, ".line") == (600, 612)
}

test "as the crow flies, a ride ends at its range and not at the nearest point of the grid" {
  parent = ridden([[at(600, 400), at(900, 700)]], 300)
  tab = open_with(Family { parent, child: Sketch { name: "Ben" } })
  tab.click(role(:tab, "Together"))
  expect text_of(tab, ".measure p") == "Ana 300 m | Ben 0 m | Ana 300 m | Ben 0 m"
}

test "a piece that a closed barrier touches has no color at all" {
  barriers = [road("Mill Road", at(624, 300), at(624, 500), 12)]
  tab = open_alone(Sketch { ..ridden([east], 500), barriers })
  expect figure_at(tab, 12) == "500 m" and span_of(tab, ".line") == (600, 630)
  expect figure_at(tab, 9) == "267 m" and span_of(tab, ".line") == (600, 616)
}

test "a walk past the end of a ride adds only the rest of the piece" {
  places = [place("Shop", at(660, 400), 12)]
  tab = open_alone(Sketch { ..ridden([[at(600, 400), at(660, 400)]], 600), places })
  expect figure_at(tab, 9) == "600 m" and span_of(tab, ".line") == (600, 636)
  tab.type("Age", "12")
  wait(2s)
  expect text_of(tab, ".figure") == "1.0 km of street +400 m"
  expect span_of(tab, ".line") == (600, 660)
  expect text_of(tab, ".featured strong") == "Turning 9 added 600 m"
  expect has_style(tab, ".column:nth-child(11) .bar", "height: 66.7%")
}

test "color that comes into a piece from both ends counts once" {
  corners = [at(600, 400), at(544, 506), at(656, 506), at(600, 400)]
  sides: List<List<Point>> = List.filled_by(3, i => [corners[i], corners[i + 1]])
  for (range, figure) in [(2500, "5.0 km"), (2900, "5.8 km"), (3000, "5.9 km")] {
    tab = open_alone(ridden(sides, u16(range)))
    expect figure_at(tab, 9) == figure
    tab.close()
  }
}
