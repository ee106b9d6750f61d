import test_tabs { css, open_tab }

test "the example's places and barriers are on its map" with test_tabs {
  tab = open_tab("/")
  expect tab.texts(css(".pin .name"))[..2] == ["Gran's · 4", "Corner shop · 5"]
  expect tab.texts(css(".sign .age")) == ["8", "11", "13"]
}
