// The mark and the warning for a main road that can be walked round.
import json
import test_tabs { BrowserTab, css, role }
import ./family { Family }
import ./helpers { at, draw_main, lane, lane_to_park, mill_road, place, sheet_with, with_main }
import ./page_helpers { add_named, drag_along, figure_at, open_alone, open_with, text_of }
import ./roads { draw_street }
import ./sketch { Sketch }

with test_tabs

const warning = "Can be walked round. Draw the main road on from its end to close it."
const plain_row = "10 Mill Road Main road"
const warned_row = "{plain_row} {warning}"

fn expect_marks(tab: BrowserTab, age: Int, points: [(Int, Int)]) {
  tab.type("Age", "{age}")
  expect tab.count(css(".sheet .way-round")) == points.size
  for (x, y) in points {
    expect tab.count(css(".way-round[transform='translate({x} {y})']")) == 1
  }
}

test "when her streets make a way round his main road, he's warned until he draws it on" {
  set_time_limit(120s)
  var ben = with_main(Sketch { ..sheet_with([]), name: "Ben", doorstep: at(700, 300) }, mill_road)
  draw_street(edit ben, [at(700, 300), at(700, 600)])
  ben.places = [place("School", at(700, 600), 6)]
  tab = open_with(Family { parent: sheet_with([[at(120, 516), at(1080, 516)]]), child: ben })
  tab.click(role(:tab, "Ben"))
  expect_marks(tab, 9, [])
  expect text_of(tab, ".barriers li") == plain_row and text_of(tab, ".flagged .what") == "School"

  tab.click("Add Ana's streets")
  for _ in 0..2 {
    expect figure_at(tab, 6) == "1.1 km" and text_of(tab, ".barriers li") == warned_row
    expect_marks(tab, 9, [(120, 496), (1080, 496)])
    expect_marks(tab, 10, [])
    expect text_of(tab, ".barriers li") == warned_row
    tab.reload()
    tab.click(role(:tab, "Ben"))
  }

  tab.click("Main road")
  for (from, to) in [(1080, 1160), (120, 40)] {
    drag_along(tab, [(from, 496), (to, 496)])
    add_named(tab, "Mill Road", "10")
  }

  expect_marks(tab, 9, [])
  expect tab.texts(css(".barriers li")) == [plain_row, plain_row, plain_row]
  expect text_of(tab, ".flagged .what") == "School"
}

test "a tracing that drifts is marked at that end alone" {
  streets = Sketch { ..sheet_with([mill_road, lane]), places: lane_to_park().places }
  tab = open_alone(with_main(streets, [at(120, 496), at(1080, 512)]))
  expect figure_at(tab, 6) == "805 m" and text_of(tab, ".barriers li") == warned_row
  expect_marks(tab, 6, [(1080, 512)])
}

test "a road that only just crosses a street is marked there, and not at its dead end" {
  tab = open_alone(with_main(lane_to_park(), [at(120, 496), at(610, 496)]))
  expect figure_at(tab, 6) == "320 m" and text_of(tab, ".barriers li") == warned_row
  expect_marks(tab, 6, [(600, 496)])
}

test "two ends that meet on a street aren't marked" {
  west = with_main(lane_to_park(), [at(100, 500), at(600, 500)])
  tab = open_alone(with_main(west, [at(600, 506), at(1100, 500)]))
  expect_marks(tab, 9, [])
  expect tab.texts(css(".barriers li")) == [plain_row, plain_row]
}

test "two ends that are apart on a street are each marked until their own road's age" {
  var sketch = with_main(lane_to_park(), [at(100, 500), at(600, 500)])
  draw_main(edit sketch, [at(600, 540), at(1100, 540)], "High Street", none)
  tab = open_alone(sketch)
  expect_marks(tab, 9, [(600, 500), (600, 540)])
  expect_marks(tab, 18, [(600, 540)])
  expect tab.texts(css(".barriers li")) == [warned_row, "✕ High Street Never {warning}"]
}

test "a map that was saved before roads had tips opens, with its mark and its warning" {
  var parent = with_main(lane_to_park(), [at(120, 496), at(610, 496)])
  parent.main_roads[0].tips.clear()
  saved = json.encode(Family { parent, child: Sketch { name: "Ben" } }).replace(`,"tips":[]`, "")
  expect not saved.contains("tips")

  tab = open_alone(lane_to_park())
  tab.store(:local, "family", saved)
  tab.reload()
  expect text_of(tab, ".barriers li") == warned_row
  expect_marks(tab, 6, [(600, 496)])
}
