import test_tabs { css, role, wait }
import ./helpers { ana_and_ben }
import ./page_helpers { has_style, open_with, text_of }

with test_tabs

test "the bicycle's age and range move the leap, and the featured birthday with it" {
  tab = open_with(ana_and_ben())
  tab.type("Bicycle", "From age 6")
  expect text_of(tab, "h2") == "Ana at 6" and text_of(tab, ".figure") == "512 m of street +352 m"
  expect text_of(tab, ".featured strong") == "Turning 8 added 448 m"
  tab.type("Rode as far as", "200 m")
  expect text_of(tab, ".figure") == "312 m of street +152 m"
  tab.type("Bicycle", "None")
  expect text_of(tab, ".figure") == "160 m of street" and not tab.is_visible("Rode as far as")
}

test "the sheet's width scales every length, and the scale bar" {
  tab = open_with(ana_and_ben())
  expect text_of(tab, ".scale") == "200 m"
  tab.type("Width of the sheet", "3.0 km")
  expect text_of(tab, ".places button") == "5 Shop 400 m | 7 School"
  expect text_of(tab, ".scale") == "500 m"
  expect has_style(tab, ".scale", "width: 16.67%")
  expect tab.is_visible("Walking from edge to edge takes about 40 minutes.")
  tab.click("Zoom in")
  expect text_of(tab, ".scale") == "200 m" and has_style(tab, ".scale", "width: 13.33%")
  tab.click("Undo")
  expect tab.value("Width of the sheet") == "1200"
}

test "a person can be renamed, but not to nothing" {
  tab = open_with(ana_and_ben())
  for typed in [" Mama ", "  "] {
    tab.type("Called", typed)
    tab.press("enter")
    expect tab.is_visible(role(:tab, "Mama")) and tab.value("Called") == "Mama"
  }
}

test "a younger age now leaves out what comes after it" {
  tab = open_with(ana_and_ben())
  tab.click("Play")
  tab.type("Age now", "4")
  wait(20s)
  expect text_of(tab, "h2") == "Ana at 4" and tab.count(css(".featured")) == 0
  expect tab.texts(css(".places button"))[0] == "5 Shop Not yet"
}
