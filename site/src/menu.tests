import json
import test_tabs { BrowserTab, css, open_tab, role, wait }
import ./helpers { ana_and_ben }
import ./page_helpers { drag_along, open_with, text_of }

with test_tabs

fn pick(tab: BrowserTab, item: Str) {
  tab.click("More")
  tab.click(item)
}

test "a family starts from blank sheets, draws a first walk, and compares" {
  tab = open_tab("/")
  tab.click("Draw your own")
  expect tab.count(css(".warning")) == 0
  tab.type("The parent", "Dad")
  tab.click(role(:radio, "7"))
  tab.click("Start drawing")
  expect text_of(tab, "h2") == "Dad at 6" and tab.count(css(".prompt")) == 1

  drag_along(tab, [(600, 400), (840, 400)])
  tab.click("Place")
  drag_along(tab, [(840, 430)])
  tab.click("Add")
  expect text_of(tab, ".featured strong") == "Turning 6 added 400 m"
    and tab.count(css(".prompt")) == 0

  tab.click(role(:tab, "Together"))
  tab.type("Age", "7")
  expect text_of(tab, ".verdict") == "At 7, only Dad had streets to roam."
}

test "starting afresh warns first, and can be undone" {
  tab = open_with(ana_and_ben())
  pick(tab, "Start new maps…")
  expect tab.count(css(".warning")) == 1
  tab.click("Start drawing")
  tab.click(role(:tab, "Together"))
  wait(4s)
  expect text_of(tab, ".verdict") == "At 6, neither had a street of their own yet."
  tab.press("ctrl+z")
  expect text_of(tab, "h2") == "Ana at 6"
}

test "a saved copy opens again, and any other file is refused" {
  tab = open_with(ana_and_ben())
  pick(tab, "Save a copy")
  tab.add_file("ours.json", "application/json", tab.downloads()[0].body)
  tab.add_file("other.json", "application/json", `{"parent": {"name": "X", "age_now": 99}}`.bytes)
  pick(tab, "Show the example")
  tab.click("Replace them")

  pick(tab, "Open a copy…")
  tab.type("File", "other.json")
  expect tab.is_visible("That isn't a copy that this page saved.")
  expect text_of(tab, ".this-year h2") == "Mom at 18"
  tab.type("File", "ours.json")
  expect tab.stored(:local, "family") == json.encode(ana_and_ben())
}

test "the example doesn't replace anyone's maps unless they agree" {
  tab = open_with(ana_and_ben())
  pick(tab, "Show the example")
  tab.click("Cancel")
  expect text_of(tab, "h2") == "Ana at 18"
}

test "lengths can be in miles and feet, which is remembered" {
  tab = open_with(ana_and_ben())
  pick(tab, "Miles and feet")
  tab.reload()
  expect text_of(tab, ".figure") == "0.6 mi of street" and text_of(tab, ".scale") == "500 ft"
}

test "nothing that's pressed or typed at random breaks the page" {
  set_time_limit(120s)
  tab = open_with(ana_and_ben())
  tab.set_frame_rate(4)
  tab.run_random_steps(150)
}
