// The printed chart on the page. grid.tests has where its parts go.
import test_tabs { css, wait }
import ./page_helpers {
  at_stitch, caption_on, charted_twists, click_on_chart, counts_on, finger_down, finger_move,
  is_on_chart_at, needle_message, on_needle, open_on_phone, open_table, point_at, point_on_chart,
}

test "the chart has every crossing, the row numbers and a key, and never the mistakes"
    with test_tabs {
  tab = open_table(each("/?swatch=6", "/?swatch=6&mistakes=on"))
  expect charted_twists(tab) == (29, 24) and tab.count(css(".sheet .behind.purl")) == 28
  expect tab.texts(css(".sheet text")) == List.filled_by(33, row => "{row}")
  expect tab.texts(css("figcaption span")) == ["Knit", "Purl", "Left in front", "Right in front"]
}

test "the chart marks the stitch under the pointer or the cursor" with test_tabs {
  tab = open_table()
  expect tab.count(css(".marked")) == 0
  point_at(tab, at_stitch(17, 3))
  expect is_on_chart_at(tab, ".marked", 17, 3)
  point_on_chart(tab, 5, 32)
  expect is_on_chart_at(tab, ".marked", 5, 32) and caption_on(tab).starts_with("A purl in row 5.")
  tab.hover(css("h1"))
  expect tab.count(css(".marked")) == 0
  for key in ["down", "down", "right"] { tab.press_in(css("canvas"), key) }
  expect is_on_chart_at(tab, ".marked", 31, 17)

  tab.press("r")
  wait(2s)
  point_on_chart(tab, 32, 0)
  expect is_on_chart_at(tab, ".marked", 32, 0)
}

test "the chart marks the stitch under a finger, or under the needle that it's dragging"
    with test_tabs {
  tab = open_on_phone()
  finger_down(tab, at_stitch(17, 3))
  expect is_on_chart_at(tab, ".marked", 17, 3)
  tab.cancel_touch()
  finger_down(tab, on_needle)
  expect tab.count(css(".marked")) == 0
  finger_move(tab, at_stitch(16, 1))
  expect is_on_chart_at(tab, ".marked", 16, 1)
}

test "a click on the chart chooses a crossing, and changes no stitch" with test_tabs {
  tab = open_table()
  click_on_chart(tab, 20, 6)
  wait(500ms)
  expect needle_message(tab).starts_with("Row 20, left group in front. 52 stitches must drop")
  expect is_on_chart_at(tab, ".chosen", 20, 3, right: 1.5) and counts_on(tab) == ["0", "0"]
  tab.click("Put needle back")
  expect tab.count(css(".chosen")) == 0
}
