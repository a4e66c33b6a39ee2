import test_tabs { css, open_tab, wait }

with test_tabs

test "the swatch is painted in cream on a bare table" {
  tab = open_tab("/")
  wait(100ms)
  wool = tab.color_at(css("canvas"), 400.0, 400.0)
  expect wool.a == 255 and wool.r > wool.b
  expect tab.color_at(css("canvas"), 20.0, 20.0).a == 0
}

test "the swatch stretches, and springs back" {
  tab = open_tab("/")
  tab.set_frame_rate(10)
  wait(100ms)
  expect tab.color_at(css("canvas"), 900.0, 400.0).a == 0
  tab.point_at(css("canvas"), 820.0, 400.0)
  tab.pointer_down()
  tab.point_at(css("canvas"), 1100.0, 400.0)
  wait(1s)
  expect tab.color_at(css("canvas"), 900.0, 400.0).a > 0
  tab.pointer_up()
  wait(2s)
  expect tab.color_at(css("canvas"), 900.0, 400.0).a == 0
}
