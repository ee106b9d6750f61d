// A main road and a barrier on one map, where the page has to put one of them first.
import test_tabs { css }
import ./helpers { at, lane, lane_to_park, mill_road, river, sheet_with, with_main }
import ./page_helpers { add_named, drag_along, figure_at, open_alone, text_of }
import ./sketch { Sketch }

with test_tabs

test "the list has a main road before a barrier, and the news has it after" {
  barriers = [river(at(400, 600), at(800, 600), 10)]
  tab = open_alone(Sketch { ..with_main(lane_to_park(), mill_road), barriers })
  expect [9, 10].map(age => figure_at(tab, age)) == ["0 m", "320 m"]
  expect text_of(tab, ".reason") == "No permitted route at 6. River can't be crossed until 10."
  expect text_of(tab, ".news")
    == "Allowed across: River. Allowed across: Mill Road. First time alone: Park."
  expect tab.texts(css(".barriers li")) == ["10 Mill Road Main road", "10 River River"]

  tab.click("Crossing")
  drag_along(tab, [(600, 600)])
  add_named(tab, "The bridge", "8")
  expect figure_at(tab, 8) == "0 m"
  expect text_of(tab, ".reason") == "No permitted route at 6. Mill Road can't be crossed until 10."
}

test "where the two cross, Move opens the barrier, and Crossing offers the main road first" {
  barriers = [river(at(808, 100), at(808, 700), 10)]
  tab = open_alone(Sketch { ..with_main(sheet_with([lane]), mill_road), barriers })
  drag_along(tab, [(808, 496)])
  expect tab.value("Name") == "River"
  tab.click("Cancel")

  tab.click("Crossing")
  drag_along(tab, [(808, 496)])
  expect text_of(tab, "dialog h2") == "Where could Ana cross Mill Road?"
  expect text_of(tab, ".choice:has([name=owner])") == "Mill Road | River"
}
