import test_tabs { css, open_tab, wait }

with test_tabs

test "the swatch is painted in cream on a bare table" {
  tab = open_tab("/")
  wait(100ms)
  wool = tab.color_at(css("canvas"), 400.0, 400.0)
  expect wool.a == 255 and wool.r > wool.b
  expect tab.color_at(css("canvas"), 20.0, 20.0).a == 0
}
