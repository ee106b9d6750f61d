// The button that adds the other person's streets, as the page shows it.
import json
import test_tabs { BrowserTab, css, open_tab, role }
import ./family { Family }
import ./helpers {
  at, barrier, ben_next_door, blank_ben, cut_off, place, two_streets, two_streets_and_more,
}
import ./page_helpers { add_named, drag_along, figure_at, gray_streets, open_with, text_of }
import ./sketch { Sketch }

with test_tabs

const add = "Add Ana's streets"

fn open_on_ben(ana: Sketch, ben: Sketch) -> BrowserTab {
  tab = open_with(Family { parent: ana, child: ben })
  tab.click(role(:tab, "Ben"))
  tab
}

fn saved_in(tab: BrowserTab) -> Family {
  json.try_decode<Family>(tab.stored(:local, "family") else "") else panic("the maps are saved")
}

fn give_shop(tab: BrowserTab) {
  tab.click("Place")
  drag_along(tab, [(1000, 400)])
  add_named(tab, "Shop", "6")
}

fn give_shop_and_bicycle(tab: BrowserTab) {
  give_shop(tab)
  tab.type("Bicycle", "From age 8")
  expect tab.value("Rode as far as") == "1000"
}

fn figures_at(tab: BrowserTab, ages: [Int]) -> List<Text> { ages.map(age => figure_at(tab, age)) }

test "a blank sheet takes her streets, width and doorstep, and has them after a reload" {
  tab = open_with(Family { parent: two_streets(), child: blank_ben() })
  expect tab.is_disabled("Add Ben's streets")
  tab.click(role(:tab, "Ben"))
  expect tab.value("Width of the sheet") == "2000"
  tab.click(add)
  expect tab.value("Width of the sheet") == "1200" and saved_in(tab).child.doorstep == at(600, 400)
  give_shop_and_bicycle(tab)
  expect figures_at(tab, [6, 8]) == ["400 m", "720 m"]

  tab.reload()
  expect not tab.is_disabled("Add Ben's streets")
  tab.click(role(:tab, "Ben"))
  expect figures_at(tab, [6, 8]) == ["400 m", "720 m"]
}

test "only her streets come over, and her own figures and lists are as they were" {
  tab = open_with(Family { parent: two_streets_and_more(), child: blank_ben() })
  before = (figures_at(tab, [5, 9, 18]), text_of(tab, ".entries li"))
  tab.click(role(:tab, "Ben"))
  tab.click(add)
  expect tab.count(css(".entries li")) == 0 and tab.value("Bicycle") == "0"
  give_shop_and_bicycle(tab)
  expect figures_at(tab, [6, 8]) == ["400 m", "720 m"]

  tab.click(role(:tab, "Ana"))
  expect (figures_at(tab, [5, 9, 18]), text_of(tab, ".entries li")) == before
  expect saved_in(tab).parent == two_streets_and_more()
}

test "her streets join his own, as one step for Undo, and a second press isn't another" {
  tab = open_on_ben(two_streets(), ben_next_door())
  before = tab.stored(:local, "family")
  expect text_of(tab, ".pin.flagged .name") == "Park · 7"
  tab.click(add)
  expect saved_in(tab).child.doorstep == at(200, 400)
  expect text_of(tab, ".reason") == "" and figure_at(tab, 7) == "720 m"

  tab.click(add)
  tab.click("Undo")
  expect text_of(tab, ".pin.flagged .name") == "Park · 7"
  expect tab.stored(:local, "family") == before and tab.is_disabled("Undo")
  tab.click("Redo")
  expect figure_at(tab, 7) == "720 m"
}

test "his river closes her street until its age" {
  river = barrier("River", at(500, 568), at(700, 568), 9)
  tab = open_on_ben(two_streets(), Sketch { ..ben_next_door(), barriers: [river] })
  tab.click(add)
  expect text_of(tab, ".reason") == "No permitted route at 7. River can't be crossed until 9."
  expect figures_at(tab, [8, 9]) == ["0 m", "720 m"]
}

test "her gap comes over, and a later change to either map doesn't show on the other" {
  tab = open_with(Family { parent: two_streets(), child: blank_ben() })
  tab.click("Eraser")
  drag_along(tab, [(800, 400)])
  her_gray = gray_streets(tab)
  tab.click(role(:tab, "Ben"))
  tab.click(add)
  give_shop(tab)
  expect gray_streets(tab) == her_gray and her_gray.contains("L1000 400")
  expect text_of(tab, ".reason") == cut_off

  tab.click(role(:tab, "Ana"))
  tab.click("Street")
  drag_along(tab, [(740, 400), (860, 400)])
  expect gray_streets(tab) == ""
  ana = saved_in(tab).parent
  tab.click(role(:tab, "Ben"))
  expect gray_streets(tab) == her_gray and text_of(tab, ".reason") == cut_off

  tab.click("Eraser")
  drag_along(tab, [(600, 600)])
  expect gray_streets(tab) != her_gray and saved_in(tab).parent == ana
}

test "sheets of different widths are refused, with no step for Undo" {
  tab = open_tab("/")
  tab.click(role(:tab, "Theo"))
  tab.click("Add Mom's streets")
  expect tab.is_visible("Make the two sheets the same width first.")
  expect tab.is_disabled("Undo") and tab.stored(:local, "family") is none
  expect figure_at(tab, 11) == "3.7 km"
  tab.click(role(:tab, "Mom"))
  expect figure_at(tab, 11) == "12.2 km"
}

test "it works by keyboard, and one Undo gives a blank sheet its width and doorstep back" {
  ben = Sketch { ..blank_ben(), places: [place("Shop", at(1000, 400), 6)] }
  tab = open_on_ben(two_streets(), ben)
  before = tab.stored(:local, "family")
  tab.focus(role(:button, add))
  tab.press("enter")
  expect tab.is_focused(add) and figure_at(tab, 6) == "400 m"
  tab.press("ctrl+z")
  expect tab.stored(:local, "family") == before and tab.is_disabled("Undo")
}

test "the parent can add the child's streets too" {
  tab = open_with(Family { parent: two_streets(), child: ben_next_door() })
  tab.click("Add Ben's streets")
  expect (tab.attribute(css(".streets"), "d") else "").contains("M200 400")
  expect gray_streets(tab) == "" and saved_in(tab).child == ben_next_door()
}

test "a blank sheet's prompt mentions the button just when it can be used" {
  prompt = "The house is Ben's doorstep. Draw the street that ran past it"
  tab = open_on_ben(Sketch { name: "Ana" }, blank_ben())
  expect text_of(tab, ".prompt") == "{prompt}." and tab.is_disabled(add)
  tab.store(:local, "family", json.encode(Family { parent: two_streets(), child: blank_ben() }))
  expect text_of(tab, ".prompt") == "{prompt}, or press “{add}”."
  tab.click(add)
  expect tab.count(css(".prompt")) == 0
}

test "the button and the prompt fit a phone, even with the longest names" {
  name = "W".repeat(30)
  tab = open_with(Family { parent: Sketch { name }, child: Sketch { ..two_streets(), name } })
  tab.resize(320, 640)
  for target in [css("html"), css(".prompt"), role(:button, "Add {name}'s streets")] {
    expect not tab.overflows_horizontally(target)
  }

  (prompt, sheet) = (tab.bounding_box(css(".prompt")), tab.bounding_box(css(".sheet")))
  expect prompt.y + prompt.height <= sheet.y + sheet.height
}

test "on a phone, the prompt ends above the house" {
  tab = open_on_ben(two_streets(), Sketch { name: "Ben" })
  tab.resize(320, 640)
  prompt = tab.bounding_box(css(".prompt"))
  expect prompt.y + prompt.height <= tab.bounding_box(css(".doorstep")).y
}
