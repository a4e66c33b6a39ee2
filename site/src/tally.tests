// The figures and the bar that say where the yarn is.
import test_tabs { css, wait }
import ./page_helpers {
  at_stitch, click_at, figures, has_wool_at, open_table, past_left_edge, swatch_middle,
  whole_figures,
}

test "a new swatch is all knitted but for its tail" with test_tabs {
  tab = open_table()
  expect has_wool_at(tab, swatch_middle) and not has_wool_at(tab, past_left_edge)
  expect figures(tab) == whole_figures
}

test "the bar is divided as the figures are" with test_tabs {
  tab = open_table()
  click_at(tab, at_stitch(16, 1))
  wait(1s)
  tab.click("Pull a row")
  wait(1.5s)
  expect figures(tab) == ["27,648 mm", "416 mm", "1,040 mm", "29,104 mm"]
  whole = tab.bounding_box(css(".bar")).width
  for (part, length) in [(".knitted", 27648.0), (".in-ladders", 416.0), (".in-heap", 1040.0)] {
    expect tab.bounding_box(css(".bar {part}")).width.is_near(whole * length / 29104.0, 0.1)
  }
}
