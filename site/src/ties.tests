// Equal streets and places give equal figures, however they were drawn.
import test_tabs { role }
import ./atlas { Atlas }
import ./comparison
import ./family { Family }
import ./geometry { Point, X, Y }
import ./helpers {
  Grid, Line, YoungAge, at, crossing, draw_main, meters_at, place, sheet_with, two_streets,
}
import ./page_helpers { open_with, text_of }
import ./roads { draw_street }
import ./sketch { MetersAcross, Sketch, all_ages }
import ./story

const by_the_shop: List<List<Point>> = [
  [at(600, 400), at(1000, 400)],
  [at(1000, 400), at(1000, 720)],
]

const the_other_way: List<List<Point>> = [
  [at(600, 400), at(600, 720)],
  [at(600, 720), at(1000, 720)],
]

const dead_ends: List<List<Point>> = [[at(800, 400), at(800, 200)], [at(600, 568), at(400, 568)]]

fn block(lines: [List<Point>], meters_across: MetersAcross) -> Sketch {
  places = [place("School", at(1000, 720), 6), place("Shop", at(1000, 400), 6)]
  Sketch { ..sheet_with(lines), meters_across, places }
}

test "a block is the same size in either order, or copied, and with dead ends that aren't used" {
  for (across, meters) in [(MetersAcross(1200), 720), (2000, 1200)] {
    var family = Family {
      parent: block(by_the_shop + the_other_way, across),
      child: block([], across),
    }

    expect family.add_others_streets(:child)
    for start in [family.child, block(the_other_way + by_the_shop, across)] {
      for lines in [dead_ends[..0], dead_ends[..1], dead_ends[1..], dead_ends[..]] {
        var ben = copy start
        for line in lines { draw_street(edit ben, line) }
        expect story.verdict(Atlas.of(family.parent), Atlas.of(ben), 6)
          == "At 6, their worlds were the same size."
        expect meters_at(ben, [6]) == [meters]
      }
    }
  }
}

test "Together gives two such blocks the same verdict and figures" with test_tabs {
  ben = Sketch { ..block(the_other_way + by_the_shop + dead_ends, 2000), name: "Ben" }
  tab = open_with(Family { parent: block(by_the_shop + the_other_way, 2000), child: ben })
  tab.click(role(:tab, "Together"))
  tab.type("Age", "6")
  expect text_of(tab, ".verdict") == "At 6, their worlds were the same size."
  expect text_of(tab, ".measure p") == "Ana 1.2 km | Ben 1.2 km | Ana 854 m | Ben 854 m"
}

test "of two birthdays that add as much, the earlier is featured, though a junction cuts its street" {
  places = [place("Shop", at(920, 400), 6), place("Park", at(600, 720), 7)]
  var sketch = Sketch { ..two_streets(), meters_across: 2000, places }
  draw_street(edit sketch, dead_ends[0])
  expect Atlas.of(sketch).territory.featured_birthday() == 6
}

test "a door that's midway between two corners takes the left one, whichever way its street was drawn" {
  street: List<Point> = [at(600, 400), at(1000, 400)]
  for line in [street, street.reversed()] {
    sketch = Sketch { ..sheet_with([line]), places: [place("Shop", at(800, 420), 6)] }
    expect meters_at(sketch, [6]) == [192]
    expect meters_at(
      Sketch { ..sketch, doorstep: at(640, 420), places: [place("Shop", at(1000, 400), 6)] },
      [6],
    ) == [368]
  }
}

type Nudge = Int where -2 <= it <= 2

// Some of the grid's streets are main roads, and each of those has lights.
data Town {
  meters_across: MetersAcross,
  main_roads: [YoungAge?; 8],
  lights: [(Line, YoungAge); 8],
  home: (Line, Line),
  stops: [(Line, Line, YoungAge); 4],
}

// When each street is drawn, and whether it's drawn backward.
type Order = [(u8, Bool); 8]

const in_turn: Order = [(0, false); 8]

const grid = Grid { block_width: 128, block_height: 96 }

fn Town.drawn(self, order: Order) -> Sketch {
  var sketch = Sketch {
    name: "",
    meters_across: @meters_across,
    doorstep: grid.crossroads(@home.0, @home.1),
    places: @stops.map(((column, row, age)) => place("", grid.crossroads(column, row), age)),
  }

  for street in List.filled_by(8, it => it).sorted_by(it => order[it].0) {
    ends = grid.street(street)
    line = if order[street].1 { ends.reversed() } else { ends }
    if @main_roads[street] is some(age) {
      draw_main(edit sketch, line, "", age)
      (block, from) = @lights[street]
      last = sketch.main_roads.size - 1
      sketch.main_roads[last].crossings.push(crossing("", grid.on_street(street, block), from))
    } else {
      draw_street(edit sketch, line)
    }
  }

  sketch
}

fn figures_of(sketch: Sketch) -> (List<(Int, Int)>, List<Int?>) {
  atlas = Atlas.of(sketch)
  (
    all_ages.map(age => (atlas.territory.length_at(age), comparison.farthest(atlas, age))),
    atlas.visits.map(visit => if visit is :reached(length) { length } else { none }),
  )
}

// A door that's nudged can be as far from one corner as from another.
fn with_doors_nudged(take sketch: Sketch, nudges: [(Nudge, Nudge); 5]) -> Sketch {
  sketch.doorstep = nudged(sketch.doorstep, nudges[4])
  for index in 0..4 {
    sketch.places[index].point = nudged(sketch.places[index].point, nudges[index])
  }

  sketch
}

fn nudged(door: Point, by: (Nudge, Nudge)) -> Point {
  at(X(door.x + 8 * by.0), Y(door.y + 8 * by.1))
}

test "two maps that come out the same have the same figures, whatever order they were drawn in" (
  town: Town,
  order: Order,
  nudges: [(Nudge, Nudge); 5],
) {
  hers = with_doors_nudged(town.drawn(in_turn), nudges)
  his = with_doors_nudged(town.drawn(order), nudges)
  expect his.streets == hers.streets
  expect figures_of(his) == figures_of(hers)
}

type Along = Int where 30 <= it <= 50

test "dead ends that are never used change no figure, at any width of sheet" (
  town: Town,
  stubs: [(Line, Line, Along, Bool); 6],
) {
  var sketch = town.drawn(in_turn)
  for (column, row, along, is_level) in stubs {
    Point { x, y } = grid.crossroads(column % 3, row % 3)
    if is_level {
      draw_street(edit sketch, [at(x, y + along), at(x - 32, y + along)])
    } else {
      draw_street(edit sketch, [at(x + along, y), at(x + along, y - 32)])
    }
  }

  expect figures_of(sketch) == figures_of(town.drawn(in_turn))
}

// This knows nothing of links or bearings. Every way that keeps getting nearer home is as short.
test "of tied routes, the way home goes up if it can, or else right, or down, or left" (
  town: Town,
  order: Order,
) {
  var sketch = Town { ..town, main_roads: [none; 8] }.drawn(order)
  sketch.places.truncate(1)
  var (column, row) = (Int(town.stops[0].0), Int(town.stops[0].1))
  var way = List<Point>()
  while grid.crossroads(column, row) != sketch.doorstep {
    way.push(grid.crossroads(column, row))
    if row > town.home.1 {
      row -= 1
    } else if column < town.home.0 {
      column += 1
    } else if row < town.home.1 {
      row += 1
    } else {
      column -= 1
    }
  }

  dabs = Atlas.of(sketch).dabs
  expect way.filter(corner => not dabs.any(dab => dab.stretch.piece.ends_at(corner))) == []
}
