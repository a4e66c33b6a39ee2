// The whole page at once. Each subject's own page tests are in that subject's file.
import test_tabs
import ./page_helpers { open_table }

test "nothing that someone does at random breaks the page" with test_tabs {
  set_time_limit(2m)
  open_table().run_random_steps(30)
}
