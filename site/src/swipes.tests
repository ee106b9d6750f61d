// The sheet keeps its swipes for drawing, so there has to be somewhere else to scroll the page
// from.
import test_tabs { BrowserTab, css, open_blank_tab, role }

with test_tabs

fn open_phone(width: Int, height: Int) -> BrowserTab {
  tab = open_blank_tab()
  tab.add_touch_screen()
  tab.resize(width, height)
  tab.visit("/")
  tab
}

fn scrolled(tab: BrowserTab) -> F64 { -tab.bounding_box(css(".desk")).y }

// Swipes down from the middle of the window's height, or up if `by` is negative.
fn swipe(tab: BrowserTab, x: F64, by: F64) {
  y = scrolled(tab) + 185.0
  tab.finger_down(css(".desk"), x, y)
  tab.finger_move(css(".desk"), x, y + by)
  tab.finger_up()
}

fn is_in_view(tab: BrowserTab, target: Str, height: Int) -> Bool {
  box = tab.bounding_box(target)
  box.y >= 0.0 and box.y + box.height <= F64(height)
}

fn expect_swipes_reach(tab: BrowserTab, target: Str, height: Int, x: F64, by: F64) {
  for _ in 0..6 {
    if not is_in_view(tab, target, height) { swipe(tab, x, by) }
  }

  expect is_in_view(tab, target, height)
}

test "on a phone held sideways, swipes within 44 of the edge get to Play, the figures and the tools" {
  set_time_limit(120s)
  for (width, height, tool) in [
    (844, 390, "Move"), (844, 390, "Street"), (667, 375, "Move"), (667, 375, "Street"),
  ] {
    tab = open_phone(width, height)
    tab.click(role(:button, tool))
    tab.scroll_by(css("h1"), 0.0, 260.0)
    expect scrolled(tab) == 260.0

    // The sheet itself still doesn't scroll.
    swipe(tab, 330.0, -100.0)
    expect scrolled(tab) == 260.0 and tab.is_disabled("Undo") == (tool == "Move")

    expect_swipes_reach(tab, css(".play"), height, 44.0, -170.0)
    expect_swipes_reach(tab, css(".figure"), height, 3.0, -170.0)
    expect_swipes_reach(tab, role(:button, tool), height, F64(width - 45), 170.0)
    tab.close()
  }
}

// A browser gives the sheet a touch that only comes near it, so the strip needs more than 44.
const least_strip = 60.0

test "on any screen, the sheet leaves a strip beside it, or else above or below at any scroll" {
  set_time_limit(120s)
  tab = open_phone(390, 844)
  sizes = [280, 320, 390, 480, 568, 667, 844, 1000, 1001, 1366]
  for width in sizes {
    for height in sizes {
      tab.resize(width, height)
      sheet = tab.bounding_box(css(".sheet"))
      beside = max(sheet.x, F64(width) - sheet.x - sheet.width)
      expect max(beside, (F64(height) - sheet.height) / 2.0) >= least_strip
    }
  }
}

test "on a phone held upright, the sheet is as wide as the tools" {
  tab = open_phone(390, 844)
  expect tab.bounding_box(css(".sheet")).width == tab.bounding_box(css(".toolbar")).width
}
