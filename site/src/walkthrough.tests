// The example in README.md, step by step.
import test_tabs { BrowserTab, css, open_tab, role }
import ./page_helpers { text_of }

with test_tabs

// Presses each key that many times, once Tab has brought the focus to the sheet.
fn on_the_sheet(tab: BrowserTab, keys: [(Str, Int)]) {
  for _ in 0..40 {
    if not tab.is_focused(css(".sheet")) { tab.press("tab") }
  }

  expect tab.is_focused(css(".sheet"))
  for (key, times) in keys {
    for _ in 0..times { tab.press(key) }
  }
}

fn add_place(tab: BrowserTab, name: Str, steps_right: Int) {
  tab.click("Place")
  on_the_sheet(tab, [("right", steps_right), ("enter", 1)])
  tab.type("Name", name)
  expect tab.is_checked(role(:radio, "6"))
  tab.click("Add")
}

test "the README's example goes from blank sheets to its verdict" {
  set_time_limit(120s)
  tab = open_tab("/")
  tab.click("Draw your own")
  tab.type("The parent", "Ana")
  tab.type("The child", "Ben")
  tab.click("Start drawing")
  expect text_of(tab, "h2") == "Ana at 6"

  on_the_sheet(tab, [("enter", 1), ("right", 12), ("enter", 1)])
  add_place(tab, "Park", 12)
  expect text_of(tab, ".figure strong") == "400 m"

  tab.click("Barrier")
  on_the_sheet(tab, [("right", 8), ("up", 2), ("enter", 1), ("down", 4), ("enter", 1)])
  tab.click(role(:radio, "River"))
  tab.click(role(:radio, "8"))
  tab.click("Add")
  expect text_of(tab, ".figure strong") == "0 m"
  expect text_of(tab, ".reason") == "No permitted route at 6. River can't be crossed until 8."

  tab.click(role(:tab, "Ben"))
  tab.click("Add Ana's streets")
  add_place(tab, "Shop", 4)

  tab.click(role(:tab, "Together"))
  expect text_of(tab, ".verdict") == "At 6, only Ben had streets to roam."
  tab.type("Age", "8")
  expect text_of(tab, ".verdict") == "At 8, Ana's world was 3 times the size of Ben's."
  expect text_of(tab, ".measure:first-of-type p") == "Ana 400 m | Ben 133 m"
}
