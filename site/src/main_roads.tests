// Main roads and crossings, as the page shows them.
import test_tabs { BrowserTab, css, role, wait }
import ./family { Family }
import ./helpers { at, by_the_railway, road, town, town_with_lights }
import ./page_helpers { figure_at, gray_streets, open_alone, open_with, span_of, text_of }
import ./sketch { Sketch }

with test_tabs

// The heights at which a group's paths have any point.
fn heights_in(tab: BrowserTab, group: Str) -> List<Text> {
  var heights = Set<Text>()
  for nth in 1..=tab.count(css("{group} > path")) {
    outline = tab.attribute(css("{group} > path:nth-child({nth})"), "d") else ""
    for point in outline.replace("L", "M").split('M') {
      if point.cut(' ').1 is some(y) { heights.add(y) }
    }
  }

  heights.keys().sorted()
}

fn show_age(tab: BrowserTab, age: Int) {
  tab.type("Age", "{age}")
  wait(2s)
}

test "a main road shows its name and age, and has color on one side until then" {
  tab = open_alone(town())
  expect figure_at(tab, 9) == "416 m" and text_of(tab, ".sign:not(.open) text") == "10 | Mill Road"
  expect span_of(tab, ".stripe") == (600, 920) and heights_in(tab, ".stripe") == ["490"]
  expect span_of(tab, ".line") == (600, 600) and heights_in(tab, ".wash").last() == "448"
  expect tab.count(css(".median")) == 1

  show_age(tab, 10)
  expect span_of(tab, ".stripe") is none and span_of(tab, ".line") == (600, 920)
  expect tab.count(css(".median")) == 0 and tab.count(css(".sign.open")) == 1
}

test "a crossing is marked as closed and then open, and color passes there" {
  tab = open_alone(town_with_lights(7))
  expect figure_at(tab, 6) == "416 m" and text_of(tab, ".crossing:not(.open)") == "The lights · 7"
  show_age(tab, 7)
  expect text_of(tab, ".crossing.open") == "The lights · 7"
  expect (tab.attribute(css(".stripe > path:first-child"), "d") else "").contains(
    "M280 490L280 502"
  )
}

test "a barrier has a gap at its crossing from the crossing's age, and another barrier has none" {
  var sketch = by_the_railway()
  sketch.barriers.push(road("River", at(900, 100), at(900, 700), 12))
  sketch.barriers[1].kind = :water
  tab = open_alone(sketch)
  for (age, railway) in [(8, "M808 101L808 377M808 423L808 700"), (7, "M808 100L808 100L808 700")] {
    tab.type("Age", "{age}")
    expect tab.attribute(css(".road .band"), "d") == railway
    expect tab.attribute(css(".water .band"), "d") == "M900 100L900 100L900 700"
  }
}

test "a main road that doesn't lead to the doorstep is gray" {
  tab = open_alone(Sketch { ..town(), doorstep: at(100, 100) })
  tab.type("Age", "6")
  expect gray_streets(tab).contains("M120 496L136 496") and tab.count(css(".median")) == 0
}

test "Together has each world's own stripes, and counts a main road once" {
  child = Sketch { ..town_with_lights(7), name: "Ben", age_now: 9 }
  tab = open_with(Family { parent: town(), child })
  tab.click(role(:tab, "Together"))
  for layout in ["Side by side", "One doorstep"] {
    tab.click(layout)
    wait(2s)
    expect heights_in(tab, ".world.parent .stripe") == ["490"]
    expect heights_in(tab, ".world.child .stripe") == ["490", "502"]
    expect text_of(tab, ".verdict") == "At 9, Ben's world was 2.3 times the size of Ana's."
  }
}
