import test_tabs { css, open_tab, wait }

test "the sea is drawn" with test_tabs {
  tab = open_tab("/")
  wait(50ms)
  water = tab.color_at(css("canvas"), 450.0, 400.0)
  expect water.b > water.g > water.r
}
