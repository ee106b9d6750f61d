// Main roads, their crossings and their ways round, as the page shows and edits them.
import json
import test_tabs { BrowserTab, css, role, wait }
import ./family { Family }
import ./helpers {
  at, barrier, by_the_railway, draw_main, lane, lane_to_park, mill_road, place, sheet_with, town,
  town_places, town_with_lights, with_main,
}
import ./page_helpers {
  add_named, drag_along, figure_at, gray_streets, heights_in, open_alone, open_with, show_age,
  span_of, text_of,
}
import ./roads { draw_street }
import ./sketch { Age, Sketch }

with test_tabs

test "a main road shows its name and age, and has color on one side until then" {
  tab = open_alone(town())
  expect figure_at(tab, 9) == "416 m" and text_of(tab, ".sign:not(.open) text") == "10 | Mill Road"
  expect span_of(tab, ".stripe") == (600, 920) and heights_in(tab, ".stripe") == [490.0]
  expect span_of(tab, ".line") == (600, 600) and heights_in(tab, ".wash").last() == 448.0
  expect tab.count(css(".median")) == 1

  show_age(tab, 10)
  expect span_of(tab, ".stripe") is none and span_of(tab, ".line") == (600, 920)
  expect tab.count(css(".median")) == 0 and tab.count(css(".sign.open")) == 1
}

test "a main road that's allowed at 18 loses its stripe then, and one that never is keeps it" {
  for allowed_at in [some(Age(18)), none] {
    var sketch = Sketch { ..sheet_with([lane]), places: [place("Shop", at(920, 470), 6)] }
    draw_main(edit sketch, mill_road, "Mill Road", allowed_at)
    tab = open_alone(sketch)
    for age in [18, 17] {
      expect figure_at(tab, age) == "416 m"
      spans = [".stripe", ".wash", ".line"].map(coat => span_of(tab, coat))
      if allowed_at == Age(age) {
        expect spans == [none, (600, 920), (600, 920)]
      } else {
        expect spans == [(600, 920), (600, 600), (600, 600)]
      }
    }

    tab.close()
  }
}

test "a crossing is marked as closed and then open, and color passes there" {
  tab = open_alone(town_with_lights(7))
  expect figure_at(tab, 6) == "416 m" and text_of(tab, ".crossing:not(.open)") == "The lights · 7"
  show_age(tab, 7)
  expect text_of(tab, ".crossing.open") == "The lights · 7"
  expect (tab.attribute(css(".stripe > path:first-child"), "d") else "").contains(
    "M280 490L280 502"
  )
}

test "a barrier has a gap at its crossing from the crossing's age, and another barrier has none" {
  var sketch = by_the_railway()
  sketch.barriers.push(barrier("River", at(900, 100), at(900, 700), 12))
  sketch.barriers[1].kind = :water
  tab = open_alone(sketch)
  for (age, railway) in [(8, "M808 101L808 377M808 423L808 700"), (7, "M808 100L808 100L808 700")] {
    tab.type("Age", "{age}")
    expect tab.attribute(css(".road .band"), "d") == railway
    expect tab.attribute(css(".water .band"), "d") == "M900 100L900 100L900 700"
  }
}

test "a main road that doesn't lead to the doorstep is gray" {
  tab = open_alone(Sketch { ..town(), doorstep: at(100, 100) })
  tab.type("Age", "6")
  expect gray_streets(tab).contains("M120 496L136 496") and tab.count(css(".median")) == 0
}

test "Together has each world's own stripes, and counts a main road once" {
  child = Sketch { ..town_with_lights(7), name: "Ben", age_now: 9 }
  tab = open_with(Family { parent: town(), child })
  tab.click(role(:tab, "Together"))
  for layout in ["Side by side", "One doorstep"] {
    tab.click(layout)
    wait(2s)
    expect heights_in(tab, ".world.parent .stripe") == [490.0]
    expect heights_in(tab, ".world.child .stripe") == [490.0, 502.0]
    expect tab.count(css(".world .median")) == 2
    expect text_of(tab, ".verdict") == "At 9, Ben's world was 2.3 times the size of Ana's."
  }
}

fn expect_mill_road_closed(tab: BrowserTab) {
  expect [6, 9, 10].map(age => figure_at(tab, age)) == ["416 m", "416 m", "640 m"]
  expect tab.texts(css(".places li")) == [
    "6 Shop 416 m",
    "7 School No permitted route at 7. Mill Road can't be crossed until 10.",
    "8 Park No permitted route at 8. Mill Road can't be crossed until 10.",
  ]
}

test "a main road is drawn or traced, named and listed, and one Undo takes all of it" {
  for (lines, stroke) in [
    (sheet_with([lane]), [(120, 496), (1080, 496)]),
    (sheet_with([mill_road, lane]), [(140, 496), (1060, 496)]),
  ] {
    tab = open_alone(Sketch { ..lines, places: town_places() })
    before = tab.stored(:local, "family")
    tab.click("Main road")
    drag_along(tab, stroke)
    add_named(tab, "Mill Road", "10")
    expect_mill_road_closed(tab)
    expect text_of(tab, ".barriers button") == "10 Mill Road Main road"
    tab.click("Undo")
    expect tab.stored(:local, "family") == before and tab.is_disabled("Undo")
    tab.close()
  }
}

test "Cancel leaves no street behind, and nor does a tap" {
  tab = open_alone(sheet_with([]))
  tab.click("Main road")
  drag_along(tab, [(120, 496), (1080, 496)])
  expect tab.count(css(".fresh-main_road")) == 1
  tab.click("Cancel")
  drag_along(tab, [(700, 700)])
  expect tab.count(css("dialog")) == 0 and tab.is_visible("Hold down and drag to draw a line.")
  expect tab.attribute(css(".streets"), "d") == "" and tab.is_disabled("Undo")
}

test "a later street and the eraser leave no way across" {
  tab = open_alone(town())
  tab.click("Street")
  drag_along(tab, [(448, 400), (448, 600)])
  tab.click("Eraser")
  drag_along(tab, [(280, 496)])
  expect_mill_road_closed(tab)
  main_road = tab.attribute(css(".main-roads"), "d") else ""
  expect main_road.contains("M440 496L448 496M448 496L456 496") and not main_road.contains("M280 ")
}

test "a tap with Move opens a main road, to change its age" {
  tab = open_alone(town())
  drag_along(tab, [(400, 500)])
  expect tab.value("Name") == "Mill Road" and tab.is_checked(role(:radio, "10"))
  tab.click(role(:radio, "Never"))
  tab.click("Save")
  expect figure_at(tab, 18) == "416 m" and text_of(tab, ".barriers button") == "✕ Mill Road Never"
  expect tab.texts(css(".reason"))[0]
    == "No permitted route at 7. Mill Road is never to be crossed."
}

test "Barrier's hint mentions Main road" {
  tab = open_alone(town())
  tab.click("Barrier")
  expect text_of(tab, ".hint").contains("Main road")
}

test "the lights are added by a tap, and changed by a tap with Move" {
  tab = open_alone(town())
  tab.click("Crossing")
  drag_along(tab, [(284, 510)])
  expect text_of(tab, "dialog legend") == "Age when crossing here was allowed"
  add_named(tab, "The lights", "7")
  expect text_of(tab, ".places li") == "6 Shop 416 m | 7 School 1.1 km | 8 Park 960 m"
  expect text_of(tab, ".barriers button") == "10 Mill Road Main road | 7 The lights Crossing"
  expect [6, 7, 8, 10].map(age => figure_at(tab, age)) == ["416 m", "736 m", "960 m", "960 m"]
  expect text_of(tab, ".featured strong") == "Turning 6 added 416 m"

  tab.click("Move")
  drag_along(tab, [(280, 496)])
  tab.click(role(:radio, "9"))
  expect text_of(tab, "dialog .muted") == ""
  tab.click("Save")
  expect tab.texts(css(".reason"))[0]
    == "No permitted route at 7. Mill Road can't be crossed until 9, at The lights."
  expect text_of(tab, ".featured strong") == "Turning 9 added 544 m"
  tab.type("Age", "9")
  expect text_of(tab, ".news")
    == "Allowed across: Mill Road, at The lights. First time alone: School, Park."

  tab.click(css(".barriers .under button"))
  tab.click(role(:radio, "12"))
  expect tab.is_visible("Mill Road may be crossed anywhere from 10, so this changes nothing.")
  tab.click("Save")
  expect_mill_road_closed(tab)
  tab.type("Age", "12")
  expect text_of(tab, ".news") == "Nothing new this birthday."
}

test "where two roads are in reach, a crossing asks which it's for" {
  var sketch = Sketch { ..town(), places: town_places()[..2] }
  draw_main(edit sketch, [at(760, 112), at(760, 752)], "High Street", 8)
  tab = open_alone(sketch)
  tab.click("Crossing")
  drag_along(tab, [(760, 496)])
  expect text_of(tab, ".choice:has([name=owner])") == "Mill Road | High Street"
  tab.click(role(:radio, "High Street"))
  add_named(tab, " ", "6")
  expect text_of(tab, ".barriers .what") == "Mill Road | High Street | The crossing"
  expect figure_at(tab, 6) == "416 m"
  expect text_of(tab, ".reason") == "No permitted route at 7. Mill Road can't be crossed until 10."
}

test "a footbridge goes where a street meets a barrier, and goes when that's removed" {
  var sketch = by_the_railway()
  sketch.barriers[0].crossings.clear()
  tab = open_alone(sketch)
  tab.click("Crossing")
  drag_along(tab, [(808, 250)])
  expect tab.is_visible("A crossing goes on a main road, or where a street meets a barrier.")
  expect tab.count(css("dialog")) == 0 and tab.is_disabled("Undo")

  drag_along(tab, [(808, 400)])
  add_named(tab, "The footbridge", "8")
  expect tab.texts(css(".reason"))[0]
    == "No permitted route at 6. Railway can't be crossed until 8, at The footbridge."
  expect figure_at(tab, 8) == "400 m" and heights_in(tab, ".line") == [400.0]

  tab.click(css(".barriers li:first-child button"))
  tab.click("Remove")
  expect tab.count(css(".barriers li")) == 0 and tab.count(css(".crossing")) == 0
}

test "Remove takes just the crossing that was opened" {
  tab = open_alone(town_with_lights(7))
  tab.click(css(".barriers .under button"))
  tab.click("Remove")
  expect_mill_road_closed(tab)
  expect text_of(tab, ".barriers .what") == "Mill Road"
}

test "both are saved, and removing a road leaves a street, until one Undo brings both back" {
  tab = open_alone(town())
  tab.click("Crossing")
  drag_along(tab, [(280, 496)])
  add_named(tab, "The lights", "7")
  tab.reload()
  expect figure_at(tab, 7) == "736 m"

  tab.click("More")
  tab.click("Save a copy")
  tab.add_file("ours.json", "application/json", tab.downloads()[0].body)
  tab.store(:local, "family", json.encode(Family { parent: town(), child: town() }))
  tab.click("More")
  tab.click("Open a copy…")
  tab.type("File", "ours.json")
  expect figure_at(tab, 7) == "736 m"

  tab.click(css(".barriers li:first-child button"))
  tab.click("Remove")
  expect text_of(tab, ".barriers li") == "" and text_of(tab, ".reason") == ""
  expect [7, 8].map(age => figure_at(tab, age)) == ["416 m", "640 m"]
  tab.click("Undo")
  expect text_of(tab, ".barriers .what") == "Mill Road | The lights"
    and figure_at(tab, 7) == "736 m"
}

test "a crossing's form closes if another tab takes its road away" {
  tab = open_alone(town_with_lights(7))
  tab.click(css(".barriers .under button"))
  tab.store(:local, "family", json.encode(Family { parent: sheet_with([]), child: town() }))
  expect tab.count(css("dialog")) == 0 and text_of(tab, ".barriers li") == ""
}

test "a main road and its crossing can be made and opened with the keys alone" {
  tab = open_alone(sheet_with([]))
  tab.click("Main road")
  tab.focus(css(".sheet"))
  for key in ["enter", "right", "right", "right", "right", "enter"] { tab.press(key) }
  tab.type("Name", "Mill Road")
  tab.press("enter")

  for (tool, name) in [("Crossing", ""), ("Move", "The crossing")] {
    tab.click(tool)
    tab.focus(css(".sheet"))
    for key in ["right", "right", "down", "up", "enter"] { tab.press(key) }
    if tool == "Move" { tab.press("enter") }
    expect tab.value("Name") == name
    tab.press_in("Name", "enter")
  }

  expect text_of(tab, ".barriers .what") == "Mill Road | The crossing"
}

const warning = "Can be walked round. Draw the main road on from its end to close it."
const plain_row = "10 Mill Road Main road"
const warned_row = "{plain_row} {warning}"

fn expect_marks(tab: BrowserTab, age: Int, points: [(Int, Int)]) {
  tab.type("Age", "{age}")
  expect tab.count(css(".sheet .way-round")) == points.size
  for (x, y) in points {
    expect tab.count(css(".way-round[transform='translate({x} {y})']")) == 1
  }
}

test "when her streets make a way round his main road, he's warned until he draws it on" {
  set_time_limit(120s)
  var ben = with_main(Sketch { ..sheet_with([]), name: "Ben", doorstep: at(700, 300) }, mill_road)
  draw_street(edit ben, [at(700, 300), at(700, 600)])
  ben.places = [place("School", at(700, 600), 6)]
  tab = open_with(Family { parent: sheet_with([[at(120, 516), at(1080, 516)]]), child: ben })
  tab.click(role(:tab, "Ben"))
  expect_marks(tab, 9, [])
  expect text_of(tab, ".barriers li") == plain_row and text_of(tab, ".flagged .what") == "School"

  tab.click("Add Ana's streets")
  for _ in 0..2 {
    expect figure_at(tab, 6) == "1.1 km" and text_of(tab, ".barriers li") == warned_row
    expect_marks(tab, 9, [(120, 496), (1080, 496)])
    expect_marks(tab, 10, [])
    expect text_of(tab, ".barriers li") == warned_row
    tab.reload()
    tab.click(role(:tab, "Ben"))
  }

  tab.click("Main road")
  for (from, to) in [(1080, 1160), (120, 40)] {
    drag_along(tab, [(from, 496), (to, 496)])
    add_named(tab, "Mill Road", "10")
  }

  expect_marks(tab, 9, [])
  expect tab.texts(css(".barriers li")) == [plain_row, plain_row, plain_row]
  expect text_of(tab, ".flagged .what") == "School"
}

test "a tracing that drifts is marked at that end alone" {
  streets = Sketch { ..sheet_with([mill_road, lane]), places: lane_to_park().places }
  tab = open_alone(with_main(streets, [at(120, 496), at(1080, 512)]))
  expect figure_at(tab, 6) == "805 m" and text_of(tab, ".barriers li") == warned_row
  expect_marks(tab, 6, [(1080, 512)])
}

test "a road that only just crosses a street is marked there, and not at its dead end" {
  tab = open_alone(with_main(lane_to_park(), [at(120, 496), at(610, 496)]))
  expect figure_at(tab, 6) == "320 m" and text_of(tab, ".barriers li") == warned_row
  expect_marks(tab, 6, [(600, 496)])
}

test "two ends that meet on a street aren't marked" {
  west = with_main(lane_to_park(), [at(100, 500), at(600, 500)])
  tab = open_alone(with_main(west, [at(600, 506), at(1100, 500)]))
  expect_marks(tab, 9, [])
  expect tab.texts(css(".barriers li")) == [plain_row, plain_row]
}

test "two ends that are apart on a street are each marked until their own road's age" {
  var sketch = with_main(lane_to_park(), [at(100, 500), at(600, 500)])
  draw_main(edit sketch, [at(600, 540), at(1100, 540)], "High Street", none)
  tab = open_alone(sketch)
  expect_marks(tab, 9, [(600, 500), (600, 540)])
  expect_marks(tab, 18, [(600, 540)])
  expect tab.texts(css(".barriers li")) == [warned_row, "✕ High Street Never {warning}"]
}

test "a tracing meets where the pen left another before a reload, and removing it opens a way round" {
  tab = open_alone(Sketch {
    ..sheet_with([mill_road, [at(700, 300), at(700, 600)], [at(900, 400), at(900, 600)]]),
    doorstep: at(700, 300),
    places: [place("School", at(700, 600), 6)],
  })

  for (from, to) in [(120, 866), (1080, 890)] {
    tab.reload()
    tab.click("Main road")
    drag_along(tab, [(from, 496), (to, 496)])
    add_named(tab, "Mill Road", "10")
  }

  expect [9, 10].map(age => figure_at(tab, age)) == ["0 m", "300 m"]
  expect_marks(tab, 9, [])

  tab.click(css(".barriers li:nth-child(2) button"))
  tab.click("Remove")
  expect figure_at(tab, 6) == "456 m" and text_of(tab, ".places li") == "6 School 612 m"
  expect_marks(tab, 6, [(856, 496)])
}

test "a map that was saved before roads had tips opens, with its mark and its warning" {
  var parent = with_main(lane_to_park(), [at(120, 496), at(610, 496)])
  parent.main_roads[0].tips.clear()
  saved = json.encode(Family { parent, child: Sketch { name: "Ben" } }).replace(`,"tips":[]`, "")
  expect not saved.contains("tips")

  tab = open_alone(lane_to_park())
  tab.store(:local, "family", saved)
  tab.reload()
  expect text_of(tab, ".barriers li") == warned_row
  expect_marks(tab, 6, [(600, 496)])
}
