// The swatch's number, the switch for mistakes and the wool, and which of them are remembered.
import test_tabs { css, wait }
import ./page_helpers {
  at_stitch, click_at, color_at, counts_on, figures, needle_message, open_table, point_at,
  whole_figures,
}

test "a swatch's number is in the address, and always gives the same swatch" with test_tabs {
  tab = open_table("/?swatch=2")
  expect tab.texts(css("h2")) == ["Diamond with rope cables"]
  second = figures(tab)
  tab.click("Pull a row")
  wait(500ms)
  tab.click("New swatch")
  expect tab.address() == "/?swatch={tab.value("Swatch number")}" and tab.address() != "/?swatch=2"
  wait(500ms)
  expect figures(tab)[2] == "200 mm"

  tab.back()
  expect figures(tab) == second and tab.value("Swatch number") == "2"
  tab.type("Swatch number", "6")
  tab.press("enter")
  expect figures(tab)[3] == "29,104 mm" and second[3] != "29,104 mm"
  expect tab.is_focused("Swatch number")
}

test "a number that's no swatch's is explained, and leaves the table alone" with test_tabs {
  tab = open_table("/?swatch=wool")
  expect tab.value("Swatch number") == "6"
  for text in ["0", "10000", "2.5", ""] {
    tab.type("Swatch number", text)
    tab.press("enter")
    expect tab.is_visible("Swatches go from 1 to 9999.") and figures(tab)[3] == "29,104 mm"
  }
}

test "changing the swatch in the middle of a stretch lets go of it" with test_tabs {
  tab = open_table("/?swatch=2")
  tab.type("Swatch number", "6")
  tab.press("enter")
  point_at(tab, at_stitch(32, 33))
  tab.pointer_down()
  tab.back()
  wait(300ms)
  tab.pointer_up()
  wait(500ms)
  expect figures(tab)[1] == "0 mm"
}

test "the switch starts afresh with three mistakes, and the address and another number keep it"
    with test_tabs {
  set_time_limit(2m)
  tab = open_table("/?swatch=6&mistakes=banana")
  expect not tab.is_checked("Knit it with mistakes") and tab.is_disabled("Show me one")
  tab.click("Pull a row")
  wait(2s)
  expect counts_on(tab) == ["0", "34"]
  tab.click("Knit it with mistakes")
  expect tab.address() == "/?swatch=6&mistakes=on"
  expect counts_on(tab) == ["3", "0"] and figures(tab) == whole_figures

  tab.click("Show me one")
  shown = needle_message(tab)
  tab.reload()
  expect tab.is_checked("Knit it with mistakes") and needle_message(tab) != shown
  tab.click("Show me one")
  expect needle_message(tab) == shown

  tab.type("Swatch number", "2")
  tab.press("enter")
  expect tab.address() == "/?swatch=2&mistakes=on" and tab.is_disabled("Put needle back")
  tab.click("Knit it with mistakes")
  expect tab.address() == "/?swatch=2" and counts_on(tab) == ["0", "0"]
  tab.back()
  expect tab.is_checked("Knit it with mistakes") and counts_on(tab) == ["3", "0"]
}

test "another wool dyes the swatch and keeps its ladders, and only the wool is remembered"
    with test_tabs {
  tab = open_table()
  click_at(tab, at_stitch(16, 1))
  wait(3s)
  tab.click("Sea glass")
  wait(200ms)
  dyed = color_at(tab, at_stitch(16, 33))
  expect dyed.g > dyed.r + 15 and figures(tab)[1] == "442 mm"
  tab.reload()
  expect tab.is_checked("Sea glass") and figures(tab)[1] == "0 mm"
}
