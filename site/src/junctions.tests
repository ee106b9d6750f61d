// What a family sees when they draw streets that meet. Each unit of the sheet is a meter here.
import test_tabs { BrowserTab, css }
import ./geometry { Point }
import ./helpers { at, barrier, cut_off, place, sheet_with }
import ./page_helpers { drag_along, figure_at, gray_streets, open_alone, text_of }
import ./sketch { Barrier, Sketch }

with test_tabs

type Stroke = List<(Int, Int)>

const my_street: Stroke = [(600, 400), (600, 200)]

// A copy with a T junction that overlaps but isn't joined, as the page once saved them.
const unjoined_copy: [u8] = embed "unjoined_copy.json"

fn open_and_draw(shop: Point, strokes: [Stroke], barriers: List<Barrier> = []) -> BrowserTab {
  tab = open_alone(Sketch { ..sheet_with([]), places: [place("Shop", shop, 6)], barriers })
  tab.click("Street")
  for stroke in strokes { drag_along(tab, stroke) }
  tab
}

fn in_both_orders(first: Stroke, second: Stroke) -> List<List<Stroke>> {
  [[first, second], [second, first]]
}

test "a road across the end of my street joins it, whichever was drawn first" {
  for strokes in in_both_orders(my_street, [(300, 190), (900, 206)]) {
    tab = open_and_draw(at(900, 176), strokes)
    expect gray_streets(tab) == "" and text_of(tab, ".reason") == ""
    expect text_of(tab, ".featured strong") == "Turning 6 added 502 m"
    tab.close()
  }
}

test "a road that misses the end of my street by 20 m joins it" {
  for strokes in in_both_orders(my_street, [(300, 180), (900, 180)]) {
    tab = open_and_draw(at(900, 176), strokes)
    expect figure_at(tab, 6) == "520 m"
    tab.close()
  }
}

test "a road that misses the end of my street by 30 m stays apart" {
  for strokes in in_both_orders(my_street, [(300, 170), (900, 170)]) {
    tab = open_and_draw(at(900, 176), strokes)
    expect gray_streets(tab).contains("L900 170") and text_of(tab, ".reason") == cut_off
    expect figure_at(tab, 6) == "0 m"
    tab.close()
  }
}

test "a road joins each dead end that it passes, and one Undo takes it all away" {
  tab = open_and_draw(at(830, 400), [my_street, [(800, 400), (800, 203)]])
  before = tab.stored(:local, "family")
  drag_along(tab, [(300, 186), (1000, 200)])
  expect text_of(tab, ".reason") == "" and figure_at(tab, 6) == "612 m"
  tab.click("Undo")
  expect tab.stored(:local, "family") == before and text_of(tab, ".reason") == cut_off
}

test "a junction across a barrier is closed until the barrier's age" {
  for strokes in in_both_orders(my_street, [(300, 180), (900, 180)]) {
    mill_road = barrier("Mill Road", at(0, 190), at(1200, 190), 9)
    tab = open_and_draw(at(900, 176), strokes, barriers: [mill_road])
    expect text_of(tab, ".reason") == "No permitted route at 6. Mill Road can't be crossed until 9."
    expect figure_at(tab, 8) == "0 m" and figure_at(tab, 9) == "520 m"
    tab.close()
  }
}

fn open_nicked(nick: (Int, Int), barriers: List<Barrier> = []) -> BrowserTab {
  tab = open_and_draw(at(1000, 430), [[(600, 400), (1000, 400)]], barriers: barriers)
  tab.click("Eraser")
  drag_along(tab, [nick])
  tab
}

// The first nick takes 16 m out of the street. The second takes 32 m, which is too far for the two
// dead ends to join by themselves.
const repairs: List<((Int, Int), Stroke)> = [
  ((800, 414), [(760, 400), (840, 400)]),
  ((808, 414), [(768, 400), (848, 400)]),
]

test "a nick stays open until it's drawn over, and drawing over it again changes nothing" {
  for (nick, repair) in repairs {
    tab = open_nicked(nick)
    expect text_of(tab, ".reason") == cut_off and figure_at(tab, 6) == "0 m"
    tab.reload()
    expect text_of(tab, ".reason") == cut_off and figure_at(tab, 6) == "0 m"

    tab.click("Street")
    drag_along(tab, repair)
    expect text_of(tab, ".reason") == "" and figure_at(tab, 6) == "400 m"
    mended = tab.stored(:local, "family")
    drag_along(tab, repair)
    expect tab.stored(:local, "family") == mended
    tab.click("Undo")
    expect text_of(tab, ".reason") == cut_off and tab.is_disabled("Undo")
    tab.close()
  }
}

test "a break that's mended across a barrier is closed until the barrier's age" {
  for (nick, repair) in repairs {
    tab = open_nicked(nick, barriers: [barrier("The creek", at(800, 380), at(800, 420), 9)])
    tab.click("Street")
    drag_along(tab, repair)
    expect figure_at(tab, 8) == "0 m" and figure_at(tab, 9) == "400 m"
    tab.close()
  }
}

test "an old copy opens with the figures that it had, and tracing round its corner joins it" {
  tab = open_and_draw(at(0, 0), [])
  tab.add_file("ours.json", "application/json", unjoined_copy)
  tab.click("More")
  tab.click("Open a copy…")
  tab.type("File", "ours.json")
  expect gray_streets(tab).contains("L900 206") and figure_at(tab, 9) == "200 m"

  drag_along(tab, [(600, 400), (600, 198), (900, 206)])
  expect figure_at(tab, 6) == "502 m" and figure_at(tab, 9) == "802 m"
}
