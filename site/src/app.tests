import test_tabs { css, open_tab, wait }

with test_tabs

test "the example's places and barriers are on its map" {
  tab = open_tab("/")
  expect tab.texts(css(".pin .name"))[..2] == ["Gran's · 4", "Corner shop · 5"]
  expect tab.texts(css(".sign .age")) == ["8", "11", "13"]
}

test "Play starts over from the end, and Pause holds the age" {
  tab = open_tab("/")
  tab.click("Play")
  expect tab.value("Age") == "3" and tab.count(css(".line path")) == 0
  wait(1s)
  tab.click("Pause")
  wait(5s)
  expect tab.value("Age") == "4" and tab.count(css(".line path")) == 1
  tab.click("Play")
  expect tab.value("Age") == "5"
}
