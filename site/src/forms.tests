import json
import test_tabs { css, role, wait }
import ./family { Family }
import ./helpers { ana_and_ben }
import ./page_helpers { add_named, click_beside_form, drag_along, open_with, span_of, text_of }

with test_tabs

test "a new place is colored at the age that's picked, and takes its kind's name if it has none" {
  tab = open_with(ana_and_ben())
  tab.click("Place")
  drag_along(tab, [(205, 240)])
  tab.type("Name", "  ")
  tab.click(role(:radio, "Pool"))
  tab.click(role(:radio, "6"))
  tab.click("Add")
  wait(2s)
  expect text_of(tab, "h2") == "Ana at 6" and text_of(tab, ".figure") == "320 m of street +160 m"
  expect text_of(tab, ".places button") == "5 Shop 160 m | 6 Pool 240 m | 7 School"
}

test "a new barrier takes back the color beyond it, and flags the places there" {
  tab = open_with(ana_and_ben())
  tab.click("Barrier")
  drag_along(tab, [(220, 300), (220, 500)])
  add_named(tab, "The creek", "Never")
  expect span_of(tab, ".line") == (100, 212)
  expect tab.texts(css(".reason"))[0]
    == "No permitted route at 5. The creek is never to be crossed."
  expect text_of(tab, ".barriers button") == "8 Mill Road Busy road | ✕ The creek Never"
}

// Its round end covers the street from edge to edge.
test "a barrier that's drawn onto a street closes it, though the pen stopped short of the middle" {
  tab = open_with(ana_and_ben())
  tab.click("Barrier")
  drag_along(tab, [(220, 200), (220, 398)])
  tab.click(role(:radio, "Never"))
  tab.click("Add")
  expect text_of(tab, ".places .flagged .what") == "Shop | School"
  expect (span_of(tab, ".line")?.1 else 0) is 196..220
}

test "allowing a barrier sooner clears the flag behind it" {
  tab = open_with(ana_and_ben())
  tab.click(css(".barriers button"))
  expect tab.is_checked(role(:radio, "8"))
  tab.click(role(:radio, "7"))
  tab.click("Save")
  expect text_of(tab, ".places button") == "5 Shop 160 m | 7 School 480 m"
  expect tab.count(css(".flagged")) == 0
}

test "a form that's left half filled changes nothing, and starts afresh next time" {
  tab = open_with(ana_and_ben())
  tab.click(css(".places li:first-child button"))
  tab.type("Name", "Sweet shop")
  tab.click("Cancel")
  tab.click(css(".places li:first-child button"))
  expect tab.value("Name") == "Shop"
  tab.press("escape")
  expect tab.count(css("dialog")) == 0 and tab.is_disabled("Undo")
}

test "a click beside its form doesn't throw away a barrier that's just been drawn" {
  tab = open_with(ana_and_ben())
  tab.click("Barrier")
  drag_along(tab, [(220, 300), (220, 500)])
  tab.type("Name", "The creek")
  click_beside_form(tab)
  expect tab.count(css(".fresh-barrier")) == 1
  tab.click("Add")
  expect text_of(tab, ".barriers .what") == "Mill Road | The creek"
}

test "every form keeps what's typed in it after a click beside it, and Escape still closes it" {
  tab = open_with(Family { ..ana_and_ben(), is_example: true })
  for (opener, field) in [
    (".places li:first-child button", "Name"),
    (".barriers button", "Name"),
    (".actions > .primary", "The parent"),
  ] {
    tab.click(css(opener))
    tab.type(field, "Half typed")
    click_beside_form(tab)
    expect tab.count(css("dialog")) == 1 and tab.value(field) == "Half typed"
    tab.press("escape")
    expect tab.count(css("dialog")) == 0
  }
}

test "Remove takes the place that was opened, and Undo brings it back" {
  tab = open_with(ana_and_ben())
  tab.click(css(".places li:first-child button"))
  tab.click("Remove")
  expect text_of(tab, ".places button") == "7 School"
  tab.click("Undo")
  expect text_of(tab, ".places button") == "5 Shop 160 m | 7 School"
}

test "a place or the doorstep is moved by a drag, and a mark is opened by a tap" {
  tab = open_with(ana_and_ben())
  drag_along(tab, [(580, 430), (400, 300), (205, 160)])
  expect text_of(tab, ".places button") == "5 Shop 160 m | 7 School 320 m"
  drag_along(tab, [(100, 400), (180, 400)])
  expect text_of(tab, ".places button") == "5 Shop 80 m | 7 School 240 m"
  drag_along(tab, [(302, 700)])
  expect tab.value("Name") == "Mill Road"
}

test "a change in another tab closes the form, and can't be undone from this one" {
  tab = open_with(ana_and_ben())
  tab.click(css(".barriers button"))
  tab.click("Remove")
  tab.click(css(".places li:first-child button"))
  var emptied = ana_and_ben()
  emptied.parent.places.clear()
  tab.store(:local, "family", json.encode(emptied))
  expect tab.count(css("dialog")) == 0 and tab.is_disabled("Undo")
}

test "a finger's tap opens the form, and doesn't press what appears under it" {
  tab = open_with(ana_and_ben())
  tab.click("Place")
  for (x, y) in [(60.0, 700.0), (700.0, 480.0)] {
    tab.finger_down(css(".sheet"), x, y)
    tab.finger_up()
    wait(1s)
    expect tab.is_checked(role(:radio, "18")) and tab.is_checked(role(:radio, "Friend's house"))
    tab.click("Cancel")
  }
}
