// The order of a map's layers, which is what hides color under all that's closed.
import test_tabs { BrowserTab, css, role }
import ./helpers { at, barrier, lane_to_park, river, with_main }
import ./page_helpers { open_alone, text_of }
import ./sketch { Barrier, Sketch }

with test_tabs

// At 6 the river is open, and the main road and the railway are closed.
fn open_at_six() -> BrowserTab {
  tab = open_alone(Sketch {
    ..with_main(lane_to_park(), [at(120, 496), at(610, 496)]),
    barriers: [
      river(at(400, 600), at(800, 600), 5),
      Barrier { ..barrier("Railway", at(808, 100), at(808, 500), none), kind: :railway },
    ],
  })

  tab.type("Age", "6")
  tab
}

// Each layer is there once, and is drawn after the one before, whatever groups they're in.
fn expect_stacked(tab: BrowserTab, picture: Str, layers: [Str]) {
  for layer in layers { expect tab.count(css("{picture} {layer}")) == 1 }
  for index in 1..layers.size {
    (below, above) = (layers[index - 1], layers[index])
    order = "{picture} :is({below}, :has({below})) ~ :is({above}, :has({above}))"
    expect tab.count(css(order)) == 1
  }
}

test "on a person's map, an open barrier is under the streets, and a closed one is over the color" {
  tab = open_at_six()
  expect_stacked(tab, ".sheet", [
    ".wash", ".water", ".streets", ".line", ".median", ".stripe", ".railway", ".way-round",
  ])
}

test "side by side, a world has the same layers, with its wash on top of its paper, and no marks" {
  tab = open_at_six()
  tab.click(role(:tab, "Together"))
  tab.click("Side by side")
  expect_stacked(tab, ".world.parent", [
    "rect", ".water", ".streets", ".wash", ".line", ".median", ".stripe", ".railway",
  ])

  expect tab.count(css(".way-round")) == 0
  expect text_of(tab, ".verdict") == "At 6, only Ana had streets to roam."
  expect text_of(tab, ".measure:first-of-type p") == "Ana 320 m | Ben 0 m"
}
