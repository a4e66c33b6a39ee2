// What a tap on a knitted stitch drops. ladder.tests has the way that a ladder follows its links.
import test_tabs { BrowserTab, wait }
import ./design { Seed }
import ./handling { Handling }
import ./hands { Hands }
import ./helpers {
  counts, dropped_columns, finish_jobs, look_alike, place_of, run_for, settle, tally, tap, touch,
  touch_and_settle, whole_tally,
}
import ./page_helpers {
  at_stitch, caption_on, click_at, counts_on, figures, has_gap_at, has_wool_at, open_table,
  point_at, whole_figures,
}
import ./scene { Scene }
import ./vector { Vector }

// --- The ladder that a tap starts ---

// The claims would allow a table on which nothing ever happened, so this sees each job through.
test "touching any stitch drops just the loops that hang on it, and touching a rung mends them" (
  seed: Seed,
  luck: u16,
) {
  set_time_limit(2m)
  var scene = Scene(seed)
  whole = scene.swatch
  target = Int(luck) * 37 % whole.states.size
  var is_freed = List<Bool>(), rungs = List<Size>()
  for id, stitch in whole.fabric.stitches {
    is_freed.push(id == target or stitch.below is some(below) and is_freed[below])
    if is_freed[id] and stitch.row > 0 { rungs.push(id) }
  }

  scene.touch(target)
  dropped = finish_jobs(edit scene, most_seconds: 4)
  expect dropped.map(it => it.id) == rungs.reversed() and dropped.all(it => it.kind == :dropped)

  // A short ladder has run out before a tap on it can call the hook.
  expect scene.advance(0.5, Handling {}).is_empty()
  scene.touch(rungs[Int(luck) % rungs.size])
  hooked = finish_jobs(edit scene, most_seconds: 4)
  expect hooked.map(it => it.id) == rungs and hooked.all(it => it.kind == :hooked)
  expect look_alike(scene.swatch, whole) and scene.swatch.undone == rungs.size
}

// In swatch 6, the left plait crosses columns 3 and 4 over 5 and 6 in rows 20 and 28, and columns
// 7 and 8 over 5 and 6 in row 24.
test "a tap runs a ladder from the top down to that stitch, through the plait's crossings" {
  var scene = Scene(6)
  tap(edit scene, place_of(scene, 18, 3))
  run_for(edit scene, Hands(), 0.2)
  expect 0 < dropped_columns(scene).size < 8
  run_for(edit scene, Hands(), 3.0)
  expect dropped_columns(scene) == [7, 7, 7, 7, 7, 7, 7, 7, 7, 5, 5, 5, 5, 3, 3]
  expect not scene.is_moving()
}

test "where cables cross, a tap finds the one on top" {
  scene = Scene(6)
  id = scene.stitch_at(place_of(scene, 20, 4)) else panic("there's wool there")
  expect scene.shape.spots[id].height > 0.5
}

// Down to row 16, column 1 has 17 purls of 26 mm.
test "a click opens a ladder, whose yarn moves from one figure to the other" with test_tabs {
  tab = open_table()
  expect wool_between_rows(tab) == 6
  click_at(tab, at_stitch(16, 1))
  wait(2s)
  expect figures(tab) == ["28,462 mm", "442 mm", "200 mm", "29,104 mm"]
  expect 0 < wool_between_rows(tab) < 5
}

// How many of six points down one row's height of column 1 have wool on them.
fn wool_between_rows(tab: BrowserTab) -> Int {
  top = at_stitch(24, 1, right: -0.39, down: 0.08)
  [0.0, 0.13, 0.26, 0.39, 0.52, 0.65].count(y => has_wool_at(tab, top + Vector { y }))
}

// It starts in column 3 of row 17, and two crossings carry it to column 7 by the top.
test "a ladder is drawn where the cable's loops go, and not straight up" with test_tabs {
  tab = open_table()
  tab.resize(1280, 800)
  wait(200ms)
  expect not has_gap_at(tab, at_stitch(31, 7, down: 0.1))
  click_at(tab, at_stitch(17, 3))
  wait(1.5s)
  expect figures(tab)[1] == "{16 * 24 + 2 * 6} mm"
  expect has_gap_at(tab, at_stitch(31, 7, down: 0.1))
    and not has_gap_at(tab, at_stitch(31, 3, down: 0.1))
}

// --- A tap with nothing to drop ---

test "tapping twice, or higher up a running ladder, changes nothing" {
  var once = Scene(6), thrice = Scene(6)
  tap(edit once, place_of(once, 10, 1))
  for row in [10, 10, 20] { tap(edit thrice, place_of(thrice, row, 1)) }
  for seconds in [0.3, 2.0] {
    run_for(edit once, Hands(), seconds)
    run_for(edit thrice, Hands(), seconds)
    expect once.swatch == thrice.swatch
  }
}

test "a tap on the cast-on under a whole ladder doesn't make the hook skip that ladder" {
  var scene = Scene(6)
  for column in [1, 32] { touch_and_settle(edit scene, 1, column) }
  expect counts(scene) == (64, 0)
  scene.mend_all()
  scene.advance(0.5, Handling {})
  touch(edit scene, 0, 32)
  settle(edit scene)
  expect counts(scene) == (64, 0) and tally(scene) == whole_tally
}

test "a tap in the way of a running ladder doesn't make the hook skip that ladder" {
  var scene = Scene(6)
  touch_and_settle(edit scene, 1, 1)
  touch(edit scene, 1, 32)
  scene.advance(0.2, Handling {})
  scene.mend_all()
  touch(edit scene, each(0, 1, 10), 32)
  settle(edit scene)
  expect counts(scene) == (64, 0) and tally(scene) == whole_tally
}

test "the hook mends both ladders, though the cast-on under the second is tapped meanwhile"
    with test_tabs {
  set_time_limit(2m)
  tab = open_table()
  for column in [1, 32] { click_at(tab, at_stitch(1, column)) }
  wait(2s)
  expect counts_on(tab) == ["0", "64"]
  tab.click("Mend ladders")
  wait(500ms)

  // Two ladders push the right-hand one's foot a little to the right.
  under_second = at_stitch(0, 32, right: 0.2, down: 0.15)
  point_at(tab, under_second)
  expect caption_on(tab).starts_with("The cast-on holds.")
  click_at(tab, under_second)
  wait(4s)
  expect counts_on(tab) == ["0", "64"] and figures(tab) == whole_figures
}

test "with only the cast-on left, no button, key or tap has a stitch to drop" with test_tabs {
  set_time_limit(2m)
  tab = open_table()
  for _ in 0..32 { tab.click("Pull a row") }
  wait(16s)
  cast_on_alone: List<Text> = ["1,088 mm", "0 mm", "28,016 mm", "29,104 mm"]
  expect counts_on(tab) == ["0", "1,088"] and figures(tab) == cast_on_alone
  expect caption_on(tab) == "1,088 stitches pulled out, and 34 to go."
  expect tab.is_disabled("Drop a stitch") and tab.is_enabled("Pull a row")

  tab.press("d")
  point_at(tab, at_stitch(0, 1))
  expect caption_on(tab).starts_with("The cast-on holds.")
  click_at(tab, at_stitch(0, 1))
  expect tab.is_disabled("Cancel last drop")
  wait(1s)
  expect counts_on(tab) == ["0", "1,088"] and figures(tab) == cast_on_alone
  expect tab.is_disabled("Cancel last drop")
}
