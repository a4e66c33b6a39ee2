import test_tabs { becomes_true, css, wait }
import ./design { Design, Seed }
import ./handling { Handling }
import ./helpers { sampler }
import ./page_helpers {
  at_stitch, caption_on, celebration, click_at, color_at, on_hook, on_needle, open_table,
  past_left_edge, point_at,
}

test "a stitch's caption counts what would drop" {
  var swatch = Swatch(sampler())
  expect about_stitch(swatch, 9) == "A knit in row 3. A ladder to here drops 1 stitch."
  expect about_stitch(swatch, 2) == "The cast-on. A ladder to here drops 3 stitches."
  for id in [9, 8, 3] { expect swatch.drop(id) }
  expect about_stitch(swatch, 2) == "The cast-on holds. Only pulling the end will undo it."
  expect about_stitch(swatch, 8) == "A ladder of 3 rungs. The hook can work it back up."
}

test "the swatch's caption counts ladders before pulled stitches" {
  var swatch = Swatch(sampler())
  expect swatch.pull() == 11
  expect about_swatch(swatch) == "1 stitch pulled out, and 11 to go."
  for id in [6, 9, 8] { expect swatch.drop(id) }
  expect about_swatch(swatch)
    == "3 stitches dropped, in 2 ladders. Stretch a ladder to make it run."
}

test "a ladder that has reached the cast-on isn't said to run any further" {
  var swatch = Swatch(sampler())
  for id in [9, 8, 3] { expect swatch.drop(id) }
  expect about_swatch(swatch) == "3 stitches dropped, in 1 ladder. The cast-on holds."
}

type LowRow = Int where 0 <= it <= 5
type Ladders = List<(LowRow, u8)> where it.size <= 3

test "the caption suggests a stretch just when one would make a ladder run" (
  seed: Seed,
  ladders: Ladders,
) {
  set_time_limit(2m)
  var scene = Scene(seed)
  chart = Design(seed).chart()
  for (row, column) in ladders { scene.touch(chart.id_at(row, Int(column) % chart.width())) }
  scene.advance(2.0, Handling {})
  is_suggested = caption(scene, none).contains("Stretch a ladder")
  scene.start_stretch()
  expect is_suggested == scene.advance(1.5, Handling {}).any(change => change.kind == :dropped)
}

test "the needle's message says what's in the way of crossing again" {
  var scene = Scene(6)
  expect about_needle(scene).starts_with("Drag the cable needle")
  scene.choose(scene.swatch.fabric.crossing_of(scene.chart.id_at(20, 3)))
  expect about_needle(scene)
    == "Row 20, left group in front. 52 stitches must drop to free it. "
      + "It can’t be crossed again while 4 of its stitches are knitted."

  for (left, message) in [
    (
      20 * 34 + 4,
      "1 stitch must drop to free it. It can’t be crossed again while 1 of its stitches is knitted.",
    ),
    (20 * 34 + 3, "It’s pulled right out. With no rung to cross, it will come back as charted."),
  ] {
    scene.wind(:out(left))
    while scene.is_moving() { scene.advance(1.0, Handling {}) }
    expect about_needle(scene) == "Row 20, left group in front. {message}"
  }
}

// The left plait's outer stitch in row 17 crosses in rows 20 and 24, and goes straight on in 28.
test "pointing at a stitch traces its ladder through the cable, and says what would drop"
    with test_tabs {
  tab = open_table()
  (on_its_way, straight_up) = (at_stitch(31, 7, down: 0.4), at_stitch(31, 3, down: 0.4))
  point_at(tab, at_stitch(17, 3))
  wait(200ms)
  expect caption_on(tab)
    == "A knit in row 17. A ladder to here drops 16 stitches, through 2 crossings."
  expect color_at(tab, on_its_way).g < 110 and color_at(tab, straight_up).g > 110

  point_at(tab, on_hook)
  expect caption_on(tab) == "There’s no ladder to mend. Drop a stitch first."
  tab.hover("Pull a row")
  wait(200ms)
  expect caption_on(tab).starts_with("Drag the swatch") and color_at(tab, on_its_way).g > 110
}

test "the caption says how to use the hook and the needle, at each step" with test_tabs {
  tab = open_table()
  click_at(tab, at_stitch(24, 1))
  wait(1s)
  point_at(tab, on_hook)
  expect caption_on(tab) == "Drag the hook to the foot of a ladder, or click it to mend them all."
  tab.pointer_down()
  point_at(tab, at_stitch(24, 1, down: 0.3))
  wait(300ms)
  expect caption_on(tab) == "Got it. Now draw the hook up."
  tab.pointer_up()
  wait(1s)

  point_at(tab, on_needle)
  expect caption_on(tab) == "Drag the cable needle to a crossing that you’d like to cross again."
  tab.pointer_down()
  point_at(tab, past_left_edge)
  wait(300ms)
  expect caption_on(tab) == "Take the needle to a crossing, or let go to put it back."
}

test "the caption says that a finished swatch matches the chart" with test_tabs {
  set_time_limit(2m)
  tab = open_table("/?swatch=6&mistakes=on")
  tab.focus(css("canvas"))
  for _ in 0..3 {
    for key in ["w", "l"] { tab.press(key) }
    wait(1.5s)
    tab.press("x")
  }

  tab.press("m")
  expect becomes_true(10s, () => not celebration(tab).is_empty())
  expect caption_on(tab) == "It matches the chart. You can still pull it to pieces."
}
