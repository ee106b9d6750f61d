// Opening the page on a known family, and reading back what it draws.
import json
import test_tabs { BrowserTab, css, open_tab }
import ./family { Family }
import ./sketch { Sketch }

pub fn open_with(saved: Family) -> BrowserTab {
  tab = open_tab("/")
  tab.store(:local, "family", json.encode(saved))
  tab.reload()
  tab
}

pub fn open_alone(parent: Sketch) -> BrowserTab {
  open_with(Family { parent, child: Sketch { name: "Ben" } })
}

pub fn text_of(tab: BrowserTab, selector: Str) -> Text { tab.texts(css(selector)).join(" | ") }

pub fn figure_at(tab: BrowserTab, age: Int) -> Text {
  tab.type("Age", "{age}")
  text_of(tab, ".figure").cut_text(" of street").0
}

pub fn gray_streets(tab: BrowserTab) -> Text { tab.attribute(css(".stray-streets"), "d") else "" }

// The least and the greatest x of all the paths that are children of `group`, to the nearest unit.
pub fn span_of(tab: BrowserTab, group: Str) -> (Int, Int)? {
  var xs = List<Int>()
  for nth in 1..=tab.count(css("{group} > path")) {
    outline = tab.attribute(css("{group} > path:nth-child({nth})"), "d") else ""
    for point in outline.replace("L", "M").split('M') {
      if point.cut(' ').0.to_float() is some(x) { xs.push(x.round().to_int_clamped()) }
    }
  }

  (try xs.min(), try xs.max())
}

pub fn point_to(tab: BrowserTab, x: Int, y: Int) { tab.point_at(css(".sheet"), F64(x), F64(y)) }

pub fn drag_along(tab: BrowserTab, points: [(Int, Int)]) {
  for index, (x, y) in points {
    point_to(tab, x, y)
    if index == 0 { tab.pointer_down() }
  }

  tab.pointer_up()
}

pub fn click_beside_form(tab: BrowserTab) {
  tab.point_at(css("dialog"), -100.0, 20.0)
  tab.pointer_down()
  tab.pointer_up()
}

pub fn has_style(tab: BrowserTab, selector: Str, rule: Str) -> Bool {
  (tab.attribute(css(selector), "style") else "").contains(rule)
}
