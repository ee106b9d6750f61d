import test_tabs { BrowserTab, css, role, wait }
import ./helpers { ana_and_ben, at, place, sheet_with }
import ./page_helpers { figure_at, has_style, open_alone, open_with, text_of }
import ./sketch { Sketch }

with test_tabs

test "the bicycle's age and range move the leap, and the featured birthday with it" {
  tab = open_with(ana_and_ben())
  tab.type("Bicycle", "From age 6")
  expect text_of(tab, "h2") == "Ana at 6" and text_of(tab, ".figure") == "512 m of street +352 m"
  expect text_of(tab, ".featured strong") == "Turning 8 added 448 m"
  tab.type("Rode as far as", "200 m")
  expect text_of(tab, ".figure") == "312 m of street +152 m"
  tab.type("Bicycle", "None")
  expect text_of(tab, ".figure") == "160 m of street" and not tab.is_visible("Rode as far as")
}

test "the sheet's width scales every length, and the scale bar" {
  tab = open_with(ana_and_ben())
  expect text_of(tab, ".scale") == "200 m"
  tab.type("Width of the sheet", "3.0 km")
  expect text_of(tab, ".places button") == "5 Shop 400 m | 7 School"
  expect text_of(tab, ".scale") == "500 m"
  expect has_style(tab, ".scale", "width: 16.67%")
  expect tab.is_visible("Walking from edge to edge takes about 40 minutes.")
  tab.click("Zoom in")
  expect text_of(tab, ".scale") == "200 m" and has_style(tab, ".scale", "width: 13.33%")
  tab.click("Undo")
  expect tab.value("Width of the sheet") == "1200"
}

fn figures_by_width(tab: BrowserTab) -> List<Text> {
  ["20000", "200"].map(meters => {
    tab.type("Width of the sheet", meters)
    figure_at(tab, 6)
  })
}

test "the widest sheet and the narrowest give a street its length, in either units" {
  street = sheet_with([[at(600, 400), at(1000, 400)]])
  tab = open_alone(Sketch { ..street, places: [place("Pool", at(1000, 400), 6)] })
  expect figures_by_width(tab) == ["6.7 km", "67 m"]
  tab.click("More")
  tab.click("Miles and feet")
  expect figures_by_width(tab) == ["4.1 mi", "219 ft"]
}

test "a person can be renamed, but not to nothing" {
  tab = open_with(ana_and_ben())
  for typed in [" Mama ", "  "] {
    tab.type("Called", typed)
    tab.press("enter")
    expect tab.is_visible(role(:tab, "Mama")) and tab.value("Called") == "Mama"
  }
}

test "a younger age now leaves out what comes after it" {
  tab = open_with(ana_and_ben())
  tab.click("Play")
  tab.type("Age now", "4")
  wait(20s)
  expect text_of(tab, "h2") == "Ana at 4" and tab.count(css(".featured")) == 0
  expect tab.texts(css(".places button"))[0] == "5 Shop Not yet"
}
