import test_tabs { css, open_tab }

test "the sample town is drawn with its bridge and its roundabouts" with test_tabs {
  tab = open_tab("/")
  expect (tab.count(css(".bridge")), tab.count(css(".roundabout"))) == (1, 2)
}
