// Opening the page on a known family, and reading back what it draws.
import json
import test_tabs { BrowserTab, css, open_tab, role, wait }
import ./family { Family }
import ./sketch { Sketch }

pub fn open_with(saved: Family) -> BrowserTab {
  tab = open_tab("/")
  tab.store(:local, "family", json.encode(saved))
  tab.reload()
  tab
}

pub fn open_alone(parent: Sketch) -> BrowserTab {
  open_with(Family { parent, child: Sketch { name: "Ben" } })
}

pub fn text_of(tab: BrowserTab, selector: Str) -> Text { tab.texts(css(selector)).join(" | ") }

// Moves the slider, and waits for the color to seep out.
pub fn show_age(tab: BrowserTab, age: Int) {
  tab.type("Age", "{age}")
  wait(2s)
}

pub fn figure_at(tab: BrowserTab, age: Int) -> Text {
  tab.type("Age", "{age}")
  text_of(tab, ".figure").cut_text(" of street").0
}

pub fn gray_streets(tab: BrowserTab) -> Text { tab.attribute(css(".stray-streets"), "d") else "" }

pub type Position = (F64, F64)

// A target for each path that's a child of `group`.
pub fn paths_in(tab: BrowserTab, group: Str) -> List<Text> {
  List.filled_by(tab.count(css("{group} > path")), i => css("{group} > path:nth-child({i + 1})"))
}

// The two ends of each straight line in a path of color.
pub fn lines_of(tab: BrowserTab, path: Str) -> List<(Position, Position)> {
  outline = tab.attribute(path, "d") else ""
  numbers = outline
    .replace("M", " ")
    .replace("L", " ")
    .words()
    .list()
    .map(word => word.to_float() else panic("color is drawn in straight lines"))
  expect numbers.size % 4 == 0
  numbers.chunks(4).map(it => ((it[0], it[1]), (it[2], it[3])))
}

fn positions_in(tab: BrowserTab, group: Str) -> List<Position> {
  paths_in(tab, group).flat_map(path => lines_of(tab, path)).flat_map(((from, to)) => [from, to])
}

// The least and the greatest x of a group's paths, to the nearest unit.
pub fn span_of(tab: BrowserTab, group: Str) -> (Int, Int)? {
  xs = positions_in(tab, group).map(it => it.0.round().to_int_clamped())
  (try xs.min(), try xs.max())
}

// The heights at which a group's paths have any point, from the top down.
pub fn heights_in(tab: BrowserTab, group: Str) -> List<F64> {
  var heights = List<F64>()
  for (_, y) in positions_in(tab, group) {
    if not heights.has(y) { heights.push(y) }
  }

  heights.sorted()
}

pub fn point_to(tab: BrowserTab, x: Int, y: Int) { tab.point_at(css(".sheet"), F64(x), F64(y)) }

pub fn drag_along(tab: BrowserTab, points: [(Int, Int)]) {
  for index, (x, y) in points {
    point_to(tab, x, y)
    if index == 0 { tab.pointer_down() }
  }

  tab.pointer_up()
}

// Fills in the form that's open with a name and an age, and adds what it's about.
pub fn add_named(tab: BrowserTab, name: Str, age: Str) {
  tab.type("Name", name)
  tab.click(role(:radio, age))
  tab.click("Add")
}

pub fn click_beside_form(tab: BrowserTab) {
  tab.point_at(css("dialog"), -100.0, 20.0)
  tab.pointer_down()
  tab.pointer_up()
}

pub fn has_style(tab: BrowserTab, selector: Str, rule: Str) -> Bool {
  (tab.attribute(css(selector), "style") else "").contains(rule)
}
