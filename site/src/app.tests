import test_tabs { css, open_tab, wait }

with test_tabs

test "the wall is painted" {
  tab = open_tab("/")
  wait(100ms)
  color = tab.color_at(css("canvas"), 20.0, 20.0)
  expect Int(color.g) > 2 * Int(color.r)
}
