// "Cancel last drop": what it takes back, what it leaves, and when it's too late.
import test_tabs { becomes_true, wait }
import ./commands { Command }
import ./design { Seed }
import ./handling { Handling }
import ./hands { Hands }
import ./helpers {
  choose, counts, finish_jobs, place_of, press, settle, tally, touch, touch_and_settle, whole_tally,
}
import ./ladder
import ./page_helpers {
  at_stitch, celebration, click_at, click_on_chart, counts_on, figures, finger_down, has_gap_at,
  needle_message, open_on_phone, open_table, whole_figures,
}
import ./repair
import ./scene { Scene, ShortSession, stop_all_but_ladders, take_step }
import ./vector { Vector }

fn cancel(edit scene: Scene) {
  expect scene.can_cancel_drop()
  scene.cancel_drop()
  expect refuses_to_cancel(scene)
}

fn refuses_to_cancel(scene: Scene) -> Bool {
  var tried = copy scene
  tried.cancel_drop()
  not scene.can_cancel_drop() and tried == scene
}

// --- Straight away ---

test "a tap is cancelled at once, and the wool closes up again" {
  var scene = Scene(6)
  expect refuses_to_cancel(scene)
  touch_and_settle(edit scene, 24, 1)
  expect counts(scene) == (9, 0) and tally(scene) == (28_670, 234, 200)
  corner = scene.chart.id_at(32, 0)
  expect scene.cloth.offset(corner).length() > 0.2
  cancel(edit scene)
  expect counts(scene) == (0, 0) and tally(scene) == whole_tally
  settle(edit scene)
  expect scene.swatch == Scene(6).swatch and scene.cloth.offset(corner).length() < 0.02
}

test "cancelling stops a running ladder, and passes over a tap that had nothing to drop" {
  var scene = Scene(6)
  touch(edit scene, 1, 1)
  scene.advance(0.5, Handling {})
  expect 0 < scene.swatch.undone < 32
  cancel(edit scene)
  scene.advance(3.0, Handling {})
  expect counts(scene) == (0, 0) and tally(scene) == whole_tally
  touch_and_settle(edit scene, 1, 1)
  expect counts(scene) == (32, 0)
  touch_and_settle(edit scene, 0, 1)
  cancel(edit scene)
  expect counts(scene) == (0, 0)
}

test "a second tap in the way of a running ladder, or on its cast-on, is no new drop" {
  var scene = Scene(6)
  for row in [1, each(0, 1, 10)] {
    touch(edit scene, row, 1)
    scene.advance(0.3, Handling {})
  }

  scene.advance(each(0.0, 2.0), Handling {})
  cancel(edit scene)
  scene.advance(2.0, Handling {})
  expect scene.swatch == Scene(6).swatch
}

type Tenths = Int where 0 <= it <= 20

test "whatever went before, a drop that's cancelled straight away might never have been made" (
  seed: Seed,
  steps: ShortSession,
  is_crossing: Bool,
  luck: u8,
  delay: Tenths,
) {
  set_time_limit(2m)
  var scene = Scene(seed, has_mistakes: true), hands = Hands()
  for step in steps {
    take_step(edit scene, edit hands, step)
    scene.advance(0.3, hands.handling(scene.layout))
  }

  stop_all_but_ladders(edit scene)
  var dropped = copy scene
  dropped.choose(Int(luck) % scene.swatch.fabric.crossings.size)
  (if is_crossing { Command.drop_crossing } else { :drop }).run(edit dropped, luck)
  var uncancelled = copy dropped
  finish_jobs(edit scene)
  finish_jobs(edit uncancelled)

  // With no stitch of its own to drop, it wasn't a drop.
  if uncancelled.swatch == scene.swatch { return }
  dropped.advance(0.1 * F64(delay), Handling {})
  dropped.cancel_drop()
  finish_jobs(edit dropped)
  expect dropped.swatch == scene.swatch
}

test "a stray tap is cancelled by the button or its key, which do nothing before or after"
    with test_tabs {
  tab = open_on_phone()
  in_ladder = at_stitch(29, 1, right: -0.39, down: -0.12)
  tab.press("z")
  expect tab.is_disabled("Cancel last drop") and figures(tab) == whole_figures
  finger_down(tab, at_stitch(24, 1))
  tab.finger_up()
  wait(1s)
  expect figures(tab) == ["28,670 mm", "234 mm", "200 mm", "29,104 mm"]
  expect counts_on(tab) == ["0", "9"] and has_gap_at(tab, in_ladder)

  if each(true, false) { tab.tap("Cancel last drop") } else { tab.press("z") }
  expect figures(tab) == whole_figures
    and counts_on(tab) == ["0", "0"]
    and tab.is_disabled("Cancel last drop")
  tab.press("z")
  wait(1s)
  expect counts_on(tab) == ["0", "0"] and not has_gap_at(tab, in_ladder)
}

test "cancelled taps don't spoil the fewest possible, before the celebration or after it"
    with test_tabs {
  set_time_limit(2m)
  tab = open_table("/?swatch=6&mistakes=on")
  click_at(tab, at_stitch(1, 1))
  wait(2s)
  expect counts_on(tab) == ["3", "32"]
  tab.click("Cancel last drop")
  expect counts_on(tab) == ["3", "0"]
  for _ in 0..3 {
    for label in ["Show me one", "Drop this cable"] { tab.click(label) }
    wait(1.5s)
    tab.click("Cross it again")
    expect tab.is_disabled("Cancel last drop")
  }

  tab.click("Mend ladders")
  best: List<Text> = ["176 stitches undone. Fewest possible: 176."]
  expect becomes_true(10s, () => celebration(tab) == best)
  click_at(tab, at_stitch(24, 1))
  wait(1s)
  expect celebration(tab).is_empty()
  tab.click("Cancel last drop")
  expect celebration(tab) == best
}

// --- What it leaves alone ---

test "cancelling leaves an earlier drop's rungs, which stay counted" {
  var scene = Scene(6)
  for row in [24, 10] { touch_and_settle(edit scene, row, 1) }
  expect counts(scene) == (23, 0) and tally(scene) == (28_306, 598, 200)
  cancel(edit scene)
  expect counts(scene) == (9, 0) and tally(scene) == (28_670, 234, 200)
  expect ladder.lowest_rungs(scene.swatch) == [scene.chart.id_at(24, 1)]
}

test "an earlier ladder that was still running goes on to its own end" {
  var scene = Scene(6)
  touch(edit scene, 16, 1)
  scene.advance(0.2, Handling {})
  touch(edit scene, 4, each(1, 32))
  scene.advance(each(0.0, 0.2, 0.8, 2.0), Handling {})
  cancel(edit scene)
  scene.advance(2.0, Handling {})
  expect counts(scene) == (17, 0)
  expect ladder.lowest_rungs(scene.swatch) == [scene.chart.id_at(16, 1)]
}

test "a cable's ladders are cancelled as one drop, and the needle stays" {
  var scene = Scene(6)
  choose(edit scene, 20, 3)
  press(edit scene, :drop_crossing)
  b = choose(edit scene, 12, 3)
  press(edit scene, :drop_crossing)
  expect counts(scene) == (110, 0)
  cancel(edit scene)
  expect counts(scene) == (52, 0) and tally(scene) == (27_608, 1_296, 200)
  expect scene.needle.chosen == b and repair.in_the_way(scene.swatch, [b]).size == 58
}

test "cancelling the second of two cables leaves it chosen, and goes back no further"
    with test_tabs {
  set_time_limit(2m)
  tab = open_table()
  for row in [20, 12] {
    click_on_chart(tab, row, 3)
    tab.click("Drop this cable")
    wait(1.5s)
  }

  expect counts_on(tab) == ["0", "110"]
  for _ in 0..2 {
    tab.press("z")
    expect counts_on(tab) == ["0", "52"]
    expect figures(tab) == ["27,608 mm", "1,296 mm", "200 mm", "29,104 mm"]
    expect needle_message(tab).starts_with("Row 12, left group in front. 58 stitches must drop")
  }
}

// --- After pulling and knitting back ---

test "cancelling leaves the stitches that were pulled elsewhere" {
  var scene = Scene(6)
  touch_and_settle(edit scene, 24, 1)
  press(edit scene, :pull_stitch, times: 5)
  expect counts(scene) == (14, 0)
  cancel(edit scene)
  expect counts(scene) == (5, 0) and tally(scene) == (28_780, 0, 324)
}

test "a rung that's been pulled out stays out and counted, unless it's knitted back first" {
  var scene = Scene(6)
  touch_and_settle(edit scene, 24, 1)
  press(edit scene, :pull_row)
  var knitted_back = copy scene
  cancel(edit scene)
  expect counts(scene) == (34, 0) and tally(scene) == (28_064, 0, 1_040)

  press(edit knitted_back, :knit_back)
  cancel(edit knitted_back)
  expect counts(knitted_back) == (33, 0) and tally(knitted_back) == whole_tally
}

test "a drop that's been pulled right out leaves nothing to cancel" {
  var scene = Scene(6)
  touch_and_settle(edit scene, 31, 1)
  press(edit scene, :pull_row, times: 2)
  expect refuses_to_cancel(scene)
  press(edit scene, :knit_back)
  expect counts(scene) == (68, 0) and refuses_to_cancel(scene)
}

test "a rung that was only knitted back over the ladder is left for the hook" {
  var scene = Scene(6)
  press(edit scene, :pull_row)
  touch_and_settle(edit scene, 24, 1)
  press(edit scene, :knit_back)
  cancel(edit scene)
  expect counts(scene) == (34, 0) and tally(scene) == (28_878, 26, 200)
}

// --- After mending ---

test "a drop can be cancelled after the hook has mended another ladder, but not its own" {
  var scene = Scene(6)
  touch_and_settle(edit scene, 24, 1)
  touch_and_settle(edit scene, 20, 32)
  expect counts(scene) == (22, 0)
  touch_and_settle(edit scene, 28, 1)
  cancel(edit scene)
  expect counts(scene) == (9, 0) and tally(scene) == whole_tally
  touch_and_settle(edit scene, 24, 1)
  press(edit scene, :mend)
  expect counts(scene) == (18, 0) and refuses_to_cancel(scene)
}

test "it's too late to cancel once the hook mends one stitch, in any of a cable's ladders" {
  var scene = Scene(6)
  choose(edit scene, 20, 3)
  press(edit scene, :drop_crossing)
  touch(edit scene, 20, 3)
  while scene.swatch.yarn.in_ladders == 1_296 {
    expect scene.can_cancel_drop()
    scene.advance(0.01, Handling {})
  }

  expect refuses_to_cancel(scene)
}

// --- After a new twist ---

test "a drop that let a mistake be fixed can't be cancelled, until that's crossed back" {
  var scene = Scene(6, has_mistakes: true)
  for command in [Command.show_wrong, :drop_crossing, :recross] { press(edit scene, command) }
  expect scene.swatch.wrong.size == 2 and refuses_to_cancel(scene)
  press(edit scene, :recross)
  cancel(edit scene)
  expect scene.swatch == Scene(6, has_mistakes: true).swatch
}

test "the last of the four taps that freed a crossing can't be cancelled once it's crossed again" {
  var scene = Scene(6)
  for column in 3..7 { touch_and_settle(edit scene, 20, column) }
  choose(edit scene, 20, 3)
  press(edit scene, :recross)
  expect counts(scene) == (52, 1) and refuses_to_cancel(scene)
}

test "a crossing that an earlier drop freed keeps its new twist, even over the same ladders" {
  var scene = Scene(6)
  for row in [20, 12] {
    choose(edit scene, row, 3)
    press(edit scene, :drop_crossing)
  }

  choose(edit scene, 20, 3)
  press(edit scene, :recross)
  cancel(edit scene)
  expect counts(scene) == (52, 1) and tally(scene) == (27_608, 1_296, 200)
}

// --- With a stretch ---

test "a ladder that a stretch has run further can't be cancelled, but one that held can" {
  var scene = Scene(6)
  touch_and_settle(edit scene, 24, 1)
  press(edit scene, :stretch)
  expect counts(scene) == (32, 0) and refuses_to_cancel(scene)
  touch_and_settle(edit scene, 1, 32)
  press(edit scene, :stretch)
  cancel(edit scene)
  expect counts(scene) == (32, 0) and tally(scene) == (28_072, 832, 200)
}

test "the stretch carries on after a cancel, and runs another ladder" {
  var scene = Scene(6)
  touch_and_settle(edit scene, 24, 32)
  touch_and_settle(edit scene, 1, 1)
  expect counts(scene) == (41, 0)
  scene.start_stretch()
  scene.advance(0.5, Handling {})
  cancel(edit scene)
  settle(edit scene)
  expect counts(scene) == (32, 0) and tally(scene) == (28_072, 832, 200)
  expect ladder.lowest_rungs(scene.swatch) == [scene.chart.id_at(1, 32)]
}

// --- A cancel lasts ---

// Tries to cancel in each frame of a stretch. Returns whether each try was accepted, with the count
// three seconds later.
fn endings_of_cancels(take scene: Scene, handling: Handling) -> Set<(Bool, Int)> {
  var endings = Set<(Bool, Int)>()
  for _ in 0..75 {
    var tried = copy scene
    is_accepted = tried.can_cancel_drop()
    tried.cancel_drop()
    tried.advance(3.0, handling)
    expect (tried.swatch == Scene(6).swatch) == is_accepted and not tried.is_busy()
    endings.add((is_accepted, tried.swatch.undone))
    scene.advance(1.0 / 60.0, handling)
  }

  endings
}

test "a ladder to the cast-on stays cancelled, at any moment of a stretch" {
  set_time_limit(2m)
  var scene = Scene(6)
  touch_and_settle(edit scene, 1, 1)
  expect counts(scene) == (32, 0)
  scene.start_stretch()
  expect endings_of_cancels(scene, Handling {}) == Set.of([(true, 0)])
}

test "a ladder to the cast-on stays cancelled while a hand stretches the wool by its foot" {
  set_time_limit(2m)
  var scene = Scene(6), hands = Hands()
  touch_and_settle(edit scene, 1, 1)
  place = place_of(scene, 2, 0)
  hands.press(scene, 1, place)
  hands.move(1, place - Vector { x: 4.0 })
  expect endings_of_cancels(scene, hands.handling(scene.layout)) == Set.of([(true, 0)])
}

test "a ladder to the cast-on stays cancelled straight after a tap on the cast-on under it" {
  var scene = Scene(6)
  touch_and_settle(edit scene, 1, 1)
  touch(edit scene, 0, 1)
  cancel(edit scene)
  settle(edit scene)
  expect counts(scene) == (0, 0) and tally(scene) == whole_tally
}

test "a shorter ladder is either cancelled for good, or has been run further and is refused" {
  set_time_limit(2m)
  var scene = Scene(6)
  touch_and_settle(edit scene, 24, 1)
  expect counts(scene) == (9, 0)
  scene.start_stretch()
  expect endings_of_cancels(scene, Handling {}) == Set.of([(true, 0), (false, 32)])
}

test "a drop that's cancelled during a stretch doesn't run again" with test_tabs {
  set_time_limit(2m)
  tab = open_table()
  click_at(tab, at_stitch(1, 1))
  wait(2s)
  expect counts_on(tab) == ["0", "32"]
  tab.click("Stretch it")
  wait(500ms)
  tab.click("Cancel last drop")
  wait(3s)
  expect counts_on(tab) == ["0", "0"] and figures(tab) == whole_figures
}
