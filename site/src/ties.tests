// Equal streets and places give equal figures, however they were drawn.
import test_tabs { role }
import ./atlas { Atlas }
import ./family { Family }
import ./geometry { Point }
import ./helpers { at, meters_at, place, sheet_with, two_streets }
import ./page_helpers { open_with, text_of }
import ./roads { draw_street }
import ./sketch { MetersAcross, Sketch }
import ./story

const by_the_shop: List<List<Point>> = [
  [at(600, 400), at(1000, 400)],
  [at(1000, 400), at(1000, 720)],
]

const the_other_way: List<List<Point>> = [
  [at(600, 400), at(600, 720)],
  [at(600, 720), at(1000, 720)],
]

const dead_ends: List<List<Point>> = [[at(800, 400), at(800, 200)], [at(600, 568), at(400, 568)]]

fn block(lines: [List<Point>], meters_across: MetersAcross) -> Sketch {
  places = [place("School", at(1000, 720), 6), place("Shop", at(1000, 400), 6)]
  Sketch { ..sheet_with(lines), meters_across, places }
}

test "a block is the same size in either order, or copied, and with dead ends that aren't used" {
  for (across, meters) in [(MetersAcross(1200), 720), (2000, 1200)] {
    var family = Family {
      parent: block(by_the_shop + the_other_way, across),
      child: block([], across),
    }

    expect family.add_others_streets(:child)
    for start in [family.child, block(the_other_way + by_the_shop, across)] {
      for lines in [dead_ends[..0], dead_ends[..1], dead_ends[1..], dead_ends[..]] {
        var ben = copy start
        for line in lines { draw_street(edit ben, line) }
        expect story.verdict(Atlas.of(family.parent), Atlas.of(ben), 6)
          == "At 6, their worlds were the same size."
        expect meters_at(ben, [6]) == [meters]
      }
    }
  }
}

test "Together gives two such blocks the same verdict and figures" with test_tabs {
  ben = Sketch { ..block(the_other_way + by_the_shop + dead_ends, 2000), name: "Ben" }
  tab = open_with(Family { parent: block(by_the_shop + the_other_way, 2000), child: ben })
  tab.click(role(:tab, "Together"))
  tab.type("Age", "6")
  expect text_of(tab, ".verdict") == "At 6, their worlds were the same size."
  expect text_of(tab, ".measure p") == "Ana 1.2 km | Ben 1.2 km | Ana 854 m | Ben 854 m"
}

test "of two birthdays that add as much, the earlier is featured, though a junction cuts its street" {
  places = [place("Shop", at(920, 400), 6), place("Park", at(600, 720), 7)]
  var sketch = Sketch { ..two_streets(), meters_across: 2000, places }
  draw_street(edit sketch, dead_ends[0])
  expect Atlas.of(sketch).territory.featured_birthday() == 6
}

test "a door that's midway between two corners takes the left one, whichever way its street was drawn" {
  street: List<Point> = [at(600, 400), at(1000, 400)]
  for line in [street, street.reversed()] {
    sketch = Sketch { ..sheet_with([line]), places: [place("Shop", at(800, 420), 6)] }
    expect meters_at(sketch, [6]) == [192]
    expect meters_at(
      Sketch { ..sketch, doorstep: at(640, 420), places: [place("Shop", at(1000, 400), 6)] },
      [6],
    ) == [368]
  }
}
