import json
import test_tabs { BrowserTab, css, role }
import ./helpers { ana_and_ben, cut_off }
import ./page_helpers { drag_along, open_with, point_to, text_of }
import ./pen { Tool }

with test_tabs

fn streets_of(tab: BrowserTab) -> Text { tab.attribute(css(".streets"), "d") else "" }

test "a new street is ridden at once, is saved, and can be undone and redone" {
  tab = open_with(ana_and_ben())
  tab.click("Street")
  drag_along(tab, [(420, 400), (420, 500), (420, 600)])
  expect text_of(tab, ".figure") == "1.2 km of street"
  tab.click("Undo")
  expect text_of(tab, ".figure") == "960 m of street" and tab.is_disabled("Undo")
  tab.press("ctrl+shift+z")
  tab.reload()
  expect text_of(tab, ".figure") == "1.2 km of street"
}

test "tracing over a street, or only tapping, changes nothing" {
  tab = open_with(ana_and_ben())
  tab.click("Street")
  drag_along(tab, [(110, 404), (400, 395), (800, 406)])
  drag_along(tab, [(700, 700)])
  expect tab.is_disabled("Undo") and tab.is_visible("Hold down and drag to draw a line.")
}

test "rubbing out a stretch cuts off what's beyond it" {
  tab = open_with(ana_and_ben())
  expect tab.attribute(css(".stray-streets"), "d") == ""
  tab.click("Eraser")
  drag_along(tab, [(428, 300), (428, 500)])
  expect text_of(tab, ".figure") == "624 m of street"
  expect text_of(tab, ".reason") == cut_off
  expect (tab.attribute(css(".stray-streets"), "d") else "").contains("L900 400")
}

fn expect_stroke_dropped(tab: BrowserTab, interrupt: fn()) {
  before = streets_of(tab)
  tab.click("Street")
  point_to(tab, 420, 400)
  tab.pointer_down()
  point_to(tab, 420, 600)
  expect tab.count(css(".fresh-street")) == 1
  interrupt()
  point_to(tab, 420, 700)
  tab.pointer_up()
  expect streets_of(tab) == before and tab.count(css(".fresh-street")) == 0
}

test "Escape drops a stroke that's half drawn" {
  tab = open_with(ana_and_ben())
  expect_stroke_dropped(tab, () => tab.press("escape"))
}

test "a change to the places in another tab drops a stroke that's half drawn" {
  tab = open_with(ana_and_ben())
  var emptied = ana_and_ben()
  emptied.parent.places.clear()
  expect_stroke_dropped(tab, () => tab.store(:local, "family", json.encode(emptied)))
}

test "a street can be drawn with the keys alone" {
  tab = open_with(ana_and_ben())
  tab.click("Street")
  tab.focus(css(".sheet"))
  for key in ["enter", "down", "down", "down", "enter"] { tab.press(key) }
  expect streets_of(tab).contains("L100 460")
}

test "with Shift held, the keys draw a slanting street and not a staircase" {
  tab = open_with(ana_and_ben())
  tab.click("Street")
  tab.focus(css(".sheet"))
  tab.press("enter")
  for key in ["left", "left", "left", "down", "down", "down", "down"] { tab.press("shift+{key}") }
  tab.press("enter")
  expect streets_of(tab).contains("M40 480L50 467")
}

// Each arrow moves the pen 20, from the doorstep.
const arrows: List<(Text, Int, Int)> = [
  ("down", 100, 420), ("right", 120, 420), ("right", 140, 420), ("up", 140, 400),
  ("right", 160, 400), ("down", 160, 420), ("down", 160, 440), ("down", 160, 460),
]

// What's saved after one gesture with a tool, and after any form that it opens.
fn saved_after(tool: Tool, gesture: fn(BrowserTab)) -> Text? {
  tab = open_with(ana_and_ben())
  tab.click(tool.label)
  gesture(tab)
  if tab.is_visible(role(:button, "Add")) { tab.click("Add") }
  saved = tab.stored(:local, "family")
  tab.close()
  saved
}

test "the keys do what the mouse does along the same line, with or without Shift" {
  set_time_limit(120s)

  // A place or a crossing is put down by one press, so it has no line.
  for tool in Tool.all.filter(it => it is not :place | :crossing) {
    for is_straight in [false, true] {
      by_mouse = saved_after(tool, tab => {
        if is_straight { tab.key_down("shift") }
        drag_along(tab, [(100, 400)] + arrows.map(((_, x, y)) => (x, y)))
        if is_straight { tab.key_up("shift") }
      })

      by_keys = saved_after(tool, tab => {
        tab.focus(css(".sheet"))
        tab.press("enter")
        for (key, _, _) in arrows {
          tab.press(if is_straight { "shift+{key}" } else { key })
        }

        tab.press("enter")
      })

      expect by_keys == by_mouse and by_keys != json.encode(ana_and_ben())
    }
  }
}

test "zoomed in, a stroke lands under the pointer" {
  tab = open_with(ana_and_ben())
  tab.click("Street")
  tab.click("Zoom in")
  expect tab.attribute(css(".sheet"), "viewBox") == "300 200 600 400"
  drag_along(tab, [(400, 400), (400, 550)])
  expect streets_of(tab).contains("L400 550")
}

test "Undo opens the sketch that it changes" {
  tab = open_with(ana_and_ben())
  tab.click("Street")
  drag_along(tab, [(420, 400), (420, 600)])
  tab.click(role(:tab, "Ben"))
  tab.click("Undo")
  expect text_of(tab, "h2") == "Ana at 18" and text_of(tab, ".figure") == "960 m of street"
}

test "a finger draws, but not if it's interrupted or a second one pinches" {
  tab = open_with(ana_and_ben())
  tab.click("Street")
  sheet = css(".sheet")
  tab.finger_down(sheet, 420.0, 400.0)
  tab.finger_move(sheet, 420.0, 600.0)
  tab.cancel_touch()

  tab.finger_down(sheet, 500.0, 300.0)
  tab.finger_down(sheet, 700.0, 300.0, finger: 2)
  tab.finger_move(sheet, 900.0, 300.0, finger: 2)
  tab.finger_up(finger: 2)
  tab.finger_up()
  expect tab.is_disabled("Undo") and not tab.is_disabled("Zoom out")

  tab.click("Show all")
  tab.finger_down(sheet, 420.0, 400.0)
  tab.finger_move(sheet, 420.0, 600.0)
  tab.finger_up()
  expect streets_of(tab).contains("L420 600")
}

// A press on the sheet takes the focus from the name's field, which saves it with the pen down.
test "a stroke is kept if a name is saved in the middle of it" {
  tab = open_with(ana_and_ben())
  tab.click("Street")
  point_to(tab, 420, 400)
  tab.pointer_down()
  tab.type("Called", "Mama")
  tab.press("enter")
  point_to(tab, 420, 600)
  tab.pointer_up()
  expect text_of(tab, "h2") == "Mama at 18" and streets_of(tab).contains("L420 600")
}

test "with Shift held, a street runs straight from its start to its end" {
  tab = open_with(ana_and_ben())
  tab.click("Street")
  tab.key_down("shift")
  drag_along(tab, [(420, 400), (600, 480), (420, 560)])
  expect streets_of(tab).contains("M420 464L420 480") and streets_of(tab).contains("L420 560")
}
