// The whole page at once. Each subject's own page tests are in that subject's file.
import test_tabs { wait }
import ./page_helpers {
  at_stitch, caption_on, click_at, counts_on, figures, open_table, point_at, whole_figures,
}

test "nothing that someone does at random breaks the page" with test_tabs {
  set_time_limit(2m)
  open_table().run_random_steps(30)
}

test "the README's example shows the figures that it gives" with test_tabs {
  set_time_limit(2m)
  tab = open_table("/?swatch=6")
  expect figures(tab) == whole_figures and counts_on(tab) == ["0", "0"]
  point_at(tab, at_stitch(24, 1))
  expect caption_on(tab).starts_with("A purl in row 24.")
  click_at(tab, at_stitch(24, 1))
  wait(1s)
  expect figures(tab)[..3] == ["28,670 mm", "234 mm", "200 mm"] and counts_on(tab) == ["0", "9"]
  tab.click("Stretch it")
  wait(2s)
  expect figures(tab)[..3] == ["28,072 mm", "832 mm", "200 mm"] and counts_on(tab) == ["0", "32"]
  tab.click("Mend ladders")
  wait(3s)
  expect figures(tab) == whole_figures and counts_on(tab) == ["0", "32"]
}
