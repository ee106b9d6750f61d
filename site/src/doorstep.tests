// Which street the doorstep takes, when there are several in reach.
import test_tabs { css }
import ./atlas { Atlas }
import ./geometry { Point, X, Y }
import ./helpers { at, barrier, place, sheet_with }
import ./page_helpers { drag_along, figure_at, gray_streets, open_alone, text_of }
import ./sketch { Age, Place, Sketch }

with test_tabs

const high_street: List<Point> = [at(200, 440), at(1000, 440)]
const shop = place("Shop", at(1000, 470), 6)

test "a stub beside the doorstep is gray, and the rest of the map isn't" {
  lines: List<List<Point>> = [high_street, [at(590, 380), at(630, 380)]]
  tab = open_alone(Sketch { ..sheet_with(lines), places: [shop] })
  expect figure_at(tab, 6) == "400 m" and text_of(tab, ".reason") == ""
  expect gray_streets(tab) == "M590 380L610 380M610 380L630 380"
}

test "a scrap that the eraser leaves beside the doorstep is all that turns gray" {
  lines: List<List<Point>> = [high_street, [at(580, 440), at(580, 200)]]
  tab = open_alone(Sketch { ..sheet_with(lines), places: [shop] })
  tab.click("Eraser")
  drag_along(tab, [(580, 420)])
  expect figure_at(tab, 6) == "400 m" and text_of(tab, ".reason") == ""
  expect gray_streets(tab).contains("M580 200") and not gray_streets(tab).contains(" 440")
}

test "the doorstep keeps to a short street on its own side of a river" {
  tab = open_alone(Sketch {
    ..sheet_with([high_street, [at(600, 380), at(600, 280)]]),
    barriers: [barrier("The river", at(0, 420), at(1200, 420), none)],
    places: [shop, place("Park", at(600, 250), 5)],
  })

  expect figure_at(tab, 6) == "100 m" and text_of(tab, ".places .flagged .what") == "Shop"
}

test "a doorstep that's right on a stub's corner belongs to the stub" {
  lines: List<List<Point>> = [high_street, [at(600, 400), at(600, 360)]]
  tab = open_alone(Sketch { ..sheet_with(lines), places: [shop] })
  expect figure_at(tab, 6) == "0 m" and text_of(tab, ".places .flagged .what") == "Shop"
}

test "a place on the doorstep shares its path, and doesn't join a stub to the street" {
  lines: List<List<Point>> = [high_street, [at(590, 380), at(630, 380)]]
  places = [place("Gran's", at(600, 400), 3), shop, Place { ..shop, age: 8 }]
  tab = open_alone(Sketch { ..sheet_with(lines), places })
  expect tab.texts(css(".places button")) == ["3 Gran's 0 m", "6 Shop 400 m", "8 Shop 400 m"]
  expect gray_streets(tab) == "M590 380L610 380M610 380L630 380"
}

type Gap = Int where 20 <= it <= 52
type Fifties = Int where 1 <= it <= 5

// A street that leads straight away from the doorstep, and may have a fence in the gap between.
data Spoke { gap: Gap, fifties: Fifties, fence_opens_at: Age? }

// The point that's `out` from the doorstep along one of four spokes, and `aside` from its line.
fn on_spoke(index: Int, out: Int, aside: Int = 0) -> Point {
  (x, y) = [(out, aside), (aside, out), (-out, aside), (aside, -out)][index]
  at(X(600 + x), Y(400 + y))
}

fn Spoke.rank(self) -> (Int, Int, Int) { (@fence_opens_at else 0, -@fifties, @gap) }

test "of the streets in reach that open soonest, the doorstep takes the longest, then the nearest" (
  spokes: [Spoke; 4],
) {
  var sketch = sheet_with([])
  for index, spoke in spokes {
    sketch.streets.draw([
      on_spoke(index, spoke.gap),
      on_spoke(index, spoke.gap + 50 * spoke.fifties),
    ])
    if spoke.fence_opens_at is some(age) {
      (from, to) = (on_spoke(index, 10, aside: -5), on_spoke(index, 10, aside: 5))
      sketch.barriers.push(barrier("", from, to, age))
    }
  }

  gray = Atlas.of(sketch).stray_streets
  var taken = List<(Int, Int, Int)>()
  for index, spoke in spokes {
    if not gray.any(piece => piece.ends_at(on_spoke(index, spoke.gap))) { taken.push(spoke.rank()) }
  }

  ranks = spokes.filter(spoke => spoke.gap <= 48).map(spoke => spoke.rank()).sorted()
  expect taken == ranks[..min(ranks.size, 1)]
}
