// Which street the doorstep takes, when there are several in reach.
import test_tabs
import ./geometry { Point }
import ./helpers { at, place, road, sheet_with }
import ./page_helpers { drag_along, figure_at, gray_streets, open_alone, text_of }
import ./sketch { Sketch }

with test_tabs

const high_street: List<Point> = [at(200, 440), at(1000, 440)]
const shop = place("Shop", at(1000, 470), 6)

test "a stub beside the doorstep is gray, and the rest of the map isn't" {
  lines: List<List<Point>> = [high_street, [at(590, 380), at(630, 380)]]
  tab = open_alone(Sketch { ..sheet_with(lines), places: [shop] })
  expect figure_at(tab, 6) == "400 m" and text_of(tab, ".reason") == ""
  expect gray_streets(tab) == "M590 380L610 380M610 380L630 380"
}

test "a scrap that the eraser leaves beside the doorstep is all that turns gray" {
  lines: List<List<Point>> = [high_street, [at(580, 440), at(580, 200)]]
  tab = open_alone(Sketch { ..sheet_with(lines), places: [shop] })
  tab.click("Eraser")
  drag_along(tab, [(580, 420)])
  expect figure_at(tab, 6) == "400 m" and text_of(tab, ".reason") == ""
  expect gray_streets(tab).contains("M580 200") and not gray_streets(tab).contains(" 440")
}

test "the doorstep keeps to a short street on its own side of a river" {
  tab = open_alone(Sketch {
    ..sheet_with([high_street, [at(600, 380), at(600, 280)]]),
    barriers: [road("The river", at(0, 420), at(1200, 420), none)],
    places: [shop, place("Park", at(600, 250), 5)],
  })

  expect figure_at(tab, 6) == "100 m" and text_of(tab, ".places .flagged .what") == "Shop"
}
