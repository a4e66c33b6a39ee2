// Putting a crossing right, by crossing it again or by ripping back, until the swatch is finished.
import test_tabs { BrowserTab, TestColor, becomes_true, css, wait }
import ./commands { Command }
import ./design { Seed }
import ./helpers { choose, counts, finish_jobs, press, tally, touch_and_settle, whole_tally }
import ./page_helpers {
  at_stitch, celebration, charted_twists, click_at, click_on_chart, color_at, counts_on, figures,
  needle_message, open_on_phone, open_table, plait_crossing, whole_figures,
}
import ./scene { Scene }
import ./vector { Vector }

// --- Changing a twist ---

fn refuses_to_recross(scene: Scene) -> Bool {
  var tried = copy scene
  Command.recross.run(edit tried, 0)
  tried.recross()
  not Command.recross.is_possible(scene) and tried == scene
}

fn height_at(scene: Scene, row: Size, column: Size) -> F64 {
  scene.shape.spots[scene.chart.id_at(row, column)].height
}

test "a right crossing is made wrong, and ripping back to its last stitch cures it" {
  var scene = Scene(6)
  a = choose(edit scene, 20, 3)
  expect in_front(scene.chart, scene.swatch, a) == :left
  expect in_the_way(scene.swatch, [a]).size == 52 and refuses_to_recross(scene)
  press(edit scene, :drop_crossing)
  expect [4, 5, 6, 7, 8, 9].map(column => scene.swatch.is_knitted(scene.chart.id_at(32, column)))
    == [true, false, false, false, false, true]
  expect tally(scene) == (27_608, 1_296, 200) and counts(scene) == (52, 0)
  press(edit scene, :recross)
  expect tally(scene) == (27_608, 1_296, 200) and counts(scene) == (52, 1)
  press(edit scene, :mend)
  expect tally(scene) == whole_tally and counts(scene) == (52, 1)
  expect in_front(scene.chart, scene.swatch, a) == :right and scene.chart == Scene(6).chart
  expect height_at(scene, 20, 3) > 0.5 and height_at(scene, 20, 6) < -0.5

  press(edit scene, :pull_row, times: 12)
  press(edit scene, :pull_stitch, times: 30)
  expect scene.swatch.count_in(a, :knitted) == 1
    and counts(scene) == (490, 1)
    and refuses_to_recross(scene)
  var too_soon = copy scene
  press(edit too_soon, :knit_back)
  expect counts(too_soon) == (490, 1)
  press(edit scene, :pull_stitch)
  expect counts(scene) == (491, 0) and refuses_to_recross(scene)
  press(edit scene, :knit_back)
  expect counts(scene) == (491, 0) and scene.shape == Scene(6).shape
}

test "two crossings that share some ladders count those once, and each has its own twist" {
  var scene = Scene(6)
  choose(edit scene, 12, 3)
  press(edit scene, :drop_crossing)
  expect tally(scene) == (26_804, 2_100, 200) and counts(scene) == (84, 0)
  a = choose(edit scene, 20, 6)
  expect scene.swatch.count_in(a, :dropped) == 2 and scene.swatch.count_in(a, :knitted) == 2
  expect refuses_to_recross(scene) and in_the_way(scene.swatch, [a]).size == 26
  press(edit scene, :drop_crossing)
  expect tally(scene) == (26_156, 2_748, 200) and counts(scene) == (110, 0)
  press(edit scene, :recross)
  b = choose(edit scene, 12, 3)
  press(edit scene, :recross)
  press(edit scene, :show_wrong)
  expect counts(scene) == (110, 2) and scene.needle.chosen == a
  expect in_the_way(Scene(6).swatch, [a, b]).size == 110

  touch_and_settle(edit scene, 20, 3)
  expect refuses_to_recross(scene)
  choose(edit scene, 12, 3)
  press(edit scene, :recross)
  expect counts(scene) == (110, 1) and scene.swatch.wrong.has(a)
}

test "pulling out a rung adds nothing to the count, and a new twist is knitted back" {
  var scene = Scene(6)
  press(edit scene, :pull_row, times: 5)
  a = choose(edit scene, 20, 3)
  expect counts(scene) == (170, 0) and in_the_way(scene.swatch, [a]).size == 32
  press(edit scene, :drop_crossing)
  expect counts(scene) == (202, 0)
  press(edit scene, :pull_row)
  expect counts(scene) == (232, 0)
  press(edit scene, :recross)
  press(edit scene, :knit_back)
  expect tally(scene) == (27_608, 1_296, 200) and counts(scene) == (232, 1)
}

test "a purl can be crossed in front of two knits, and back again" {
  var scene = Scene(6)
  choose(edit scene, 25, 11)
  press(edit scene, :drop_crossing)
  expect tally(scene) == (28_276, 628, 200) and counts(scene) == (24, 0)
  for command in [Command.recross, :mend] { press(edit scene, command) }
  expect counts(scene) == (24, 1) and scene.shape.layers[3].has(scene.chart.id_at(25, 11))
  for command in [Command.drop_crossing, :recross, :mend] { press(edit scene, command) }
  expect counts(scene) == (48, 0) and scene.shape == Scene(6).shape
}

// At a crossing's middle, only its front group shows.
test "crossing again is seen to swap the groups, and leaves the yarn and the chart alone"
    with test_tabs {
  set_time_limit(2m)
  tab = open_table()
  (left, right) =
    (TestColor { r: 184, g: 73, b: 47, a: 255 }, TestColor { r: 44, g: 88, b: 112, a: 255 })
  click_on_chart(tab, 20, 3)
  expect tab.is_disabled("Cross it again")
  tab.click("Drop this cable")
  wait(2s)
  expect figures(tab) == ["27,608 mm", "1,296 mm", "200 mm", "29,104 mm"]
  expect counts_on(tab) == ["0", "52"] and shows_near_crossing(tab, left)
  expect not shows_near_crossing(tab, right)

  tab.click("Cross it again")
  wait(1s)
  expect figures(tab) == ["27,608 mm", "1,296 mm", "200 mm", "29,104 mm"]
  expect counts_on(tab) == ["1", "52"] and shows_near_crossing(tab, right)
  expect not shows_near_crossing(tab, left)

  tab.click("Mend ladders")
  wait(4s)
  expect figures(tab) == whole_figures
  expect counts_on(tab) == ["1", "52"] and not shows_near_crossing(tab, right)
  expect needle_message(tab).starts_with("Row 20, right group") and charted_twists(tab) == (29, 24)
}

// The ladders push the crossing a little to one side.
fn shows_near_crossing(tab: BrowserTab, color: TestColor) -> Bool {
  [-1.0, -0.5, 0.0, 0.5].any(x => color_at(tab, plait_crossing + Vector { x }) == color)
}

// --- Finding a wrong crossing ---

test "the crossing that's shown is the highest wrong one, and then the leftmost" {
  chart = Scene(6).chart
  wrong = [(12, 3), (25, 20), (25, 14), (25, 17), (24, 5)].map(
    ((row, column)) => Size(
      chart.crossings.find_where(it => it.row == row and it.column == column) else panic("charted")
    )
  )
  expect highest_wrong(chart, Swatch(chart.knit(), mistakes: wrong)) == wrong[2]
  expect not Command.show_wrong.is_possible(Scene(6))
}

// --- Finishing, and the fewest possible ---

// Unlike `press`, this doesn't wait for the cloth, which keeps a test of many swatches quick.
fn press_while_unfinished(edit scene: Scene, command: Command) {
  expect command.is_possible(scene) and not scene.is_finished()
  command.run(edit scene, 0)
  finish_jobs(edit scene)
}

test "fixing the three mistakes from the top down finishes, with the fewest undone" (seed: Seed) {
  set_time_limit(2m)
  var scene = Scene(seed, has_mistakes: true)
  expect counts(scene) == (0, 3) and tally(scene) == tally(Scene(seed))
  expect scene.swatch.fabric == Scene(seed).swatch.fabric and not Scene(seed).is_finished()
  for _ in 0..3 {
    for command in [Command.show_wrong, :drop_crossing, :recross] {
      press_while_unfinished(edit scene, command)
    }
  }

  expect counts(scene) == (scene.fewest, 0)
  press_while_unfinished(edit scene, :mend)
  expect scene.is_finished() and counts(scene) == (scene.fewest, 0)
  expect scene.shape == Scene(seed).shape
}

test "unravelling it all and knitting it back finishes a swatch with mistakes" {
  var scene = Scene(6, has_mistakes: true)
  press(edit scene, :unravel)
  expect counts(scene) == (1_122, 0) and not scene.is_finished()
  press(edit scene, :knit_back)
  expect counts(scene) == (1_122, 0) and scene.is_finished()
  expect scene.fewest == Scene(6, has_mistakes: true).fewest
}

type Move = drop(crossing: u8) | recross(crossing: u8) | mend | pull(stitches: u8) | knit_back
type Moves = List<Move> where it.size <= 12

fn drop_all_over(edit swatch: Swatch, crossing: Size) {
  for id in swatch.fabric.crossings[crossing].ids() {
    while ladder.run_toward(edit swatch, id) is not none {}
  }
}

test "however the mistakes come to be fixed, no fewer than the fewest are undone" (
  seed: Seed,
  moves: Moves,
) {
  scene = Scene(seed, has_mistakes: true)
  var swatch = scene.swatch
  for move in moves {
    match move {
      :drop(luck) => drop_all_over(edit swatch, Int(luck) % swatch.fabric.crossings.size)
      :recross(luck) => _ = swatch.recross(Int(luck) % swatch.fabric.crossings.size)
      :mend => for id in 0..swatch.attached { _ = swatch.hook(id) }
      :pull(stitches) => for _ in 0..Int(stitches) * 4 { _ = swatch.pull() }
      :knit_back => while swatch.knit_back() is not none {}
    }
  }

  while highest_wrong(scene.chart, swatch) is some(crossing) {
    (undone, to_drop) = (swatch.undone, in_the_way(swatch, [crossing]).size)
    drop_all_over(edit swatch, crossing)
    expect swatch.undone == undone + to_drop and swatch.recross(crossing)
  }

  expect swatch.undone >= scene.fewest
}

test "fixing the three mistakes is celebrated once it's all mended, and it can still be played with"
    with test_tabs {
  set_time_limit(2m)
  tab = open_table("/?swatch=6&mistakes=on")
  for _ in 0..3 {
    for label in ["Show me one", "Drop this cable"] { tab.click(label) }
    wait(1.5s)
    tab.click("Cross it again")
  }

  expect counts_on(tab) == ["0", "176"] and celebration(tab).is_empty()
  expect tab.is_disabled("Show me one")
  tab.click("Mend ladders")
  expect becomes_true(10s, () => tab.is_visible("Every cable is right!"))
  expect celebration(tab) == ["176 stitches undone. Fewest possible: 176."]

  click_at(tab, at_stitch(30, 1))
  wait(500ms)
  expect celebration(tab).is_empty()
  tab.press("m")
  wait(1.5s)
  expect celebration(tab) == ["179 stitches undone. Fewest possible: 176."]
  tab.click("Another swatch")
  expect tab.value("Swatch number") != "6" and tab.address().ends_with("&mistakes=on")
  expect counts_on(tab) == ["3", "0"] and celebration(tab).is_empty()
}

test "ripping it all back is celebrated, and a phone shows that however it's scrolled"
    with test_tabs {
  set_time_limit(2m)
  tab = open_on_phone(address: "/?swatch=6&mistakes=on")
  tab.click("Unravel it all")
  wait(16s)
  expect counts_on(tab) == ["0", "1,122"] and celebration(tab).is_empty()
  tab.click("Knit it back")
  wait(13s)
  expect celebration(tab) == ["1,122 stitches undone. Fewest possible: 176."]
  expect tab.bounding_box(css("h1")).y < 0.0 and tab.bounding_box(css(".note")).y >= 0.0
}
