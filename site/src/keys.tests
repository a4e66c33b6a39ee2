// The keyboard. cursor.tests has the way that the cursor moves.
import test_tabs { css, wait }
import ./page_helpers {
  caption_on, counts_on, figures, has_wool_at, needle_message, open_table, past_right_edge,
}

test "the keyboard can drop a stitch, mend it and pull" with test_tabs {
  tab = open_table()
  for key in ["down", "down", "down"] { tab.press_in(css("canvas"), key) }
  expect caption_on(tab) == "A knit in row 30. A ladder to here drops 3 stitches."
  tab.press("enter")
  wait(500ms)
  expect figures(tab)[1] == "72 mm"
  tab.press("space")
  wait(1s)
  expect figures(tab)[1] == "0 mm"
  tab.press("p")
  wait(300ms)
  expect figures(tab)[2] == "224 mm"

  // Typing a number isn't a command.
  tab.press_in("Swatch number", "u")
  wait(300ms)
  expect figures(tab)[2] == "224 mm"
  tab.click("Keys")
  expect tab.has_text(css("dialog"), "Pull a stitch")
}

// The cursor starts in row 32, and one step left and five down is a crossing of the net in row 27.
test "the keyboard chooses a crossing, drops it and crosses it again, once for each press"
    with test_tabs {
  set_time_limit(2m)
  tab = open_table()
  for key in ["down", "left", "down", "down", "down", "down", "down", "c", "x"] {
    tab.press_in(css("canvas"), key)
  }

  expect needle_message(tab).starts_with("Row 27, left group in front. 24 stitches must drop")
  expect counts_on(tab) == ["0", "0"] and tab.is_disabled("Cross it again")
  tab.press("l")
  wait(1s)
  tab.key_down("x")
  tab.key_repeat("x")
  tab.key_up("x")
  expect counts_on(tab) == ["1", "24"] and tab.is_disabled("Drop this cable")
  tab.press("b")
  expect needle_message(tab).starts_with("Drag the cable needle")
  tab.press("w")
  expect needle_message(tab)
    == "Row 27, right group in front. It’s free, with 0 stitches to drop. "
      + "You can cross it again, or hook it up as it lies."
}

// --- A key that's held down ---

test "holding U down doesn't stop the unravelling that it started" with test_tabs {
  tab = open_table()
  tab.key_down("u")
  tab.key_repeat("u")
  tab.key_up("u")
  expect tab.is_visible("Stop pulling")
}

test "holding S down holds the swatch wide" with test_tabs {
  tab = open_table()
  tab.key_down("s")
  for _ in 0..10 {
    wait(100ms)
    tab.key_repeat("s")
  }

  expect has_wool_at(tab, past_right_edge)
  tab.key_up("s")
  wait(2s)
  expect not has_wool_at(tab, past_right_edge)
}

test "holding Enter down is one drop, and Ctrl+Enter is none" with test_tabs {
  tab = open_table()
  for _ in 0..3 { tab.press_in(css("canvas"), "down") }
  expect caption_on(tab).starts_with("A knit in row 30.")
  tab.press("ctrl+enter")
  wait(500ms)
  expect counts_on(tab) == ["0", "0"]

  tab.key_down("enter")
  for _ in 0..20 {
    wait(100ms)
    tab.key_repeat("enter")
  }

  tab.key_up("enter")
  wait(1s)
  expect counts_on(tab) == ["0", "3"] and tab.is_enabled("Cancel last drop")
  expect figures(tab) == ["28,832 mm", "72 mm", "200 mm", "29,104 mm"]
}
