// The ticket for "Cancel last drop" counts columns from 1, and these count them from 0.
import ./commands { Command }
import ./hands { Hands }
import ./helpers {
  choose, counts, place_of, press, settle, tally, touch, touch_and_settle, whole_tally,
}
import ./repair
import ./scene { Holds, Scene }
import ./vector { Vector }

fn cancel(edit scene: Scene) {
  expect scene.can_cancel_drop()
  scene.cancel_drop()
  expect refuses_to_cancel(scene)
}

fn refuses_to_cancel(scene: Scene) -> Bool {
  var tried = copy scene
  tried.cancel_drop()
  not scene.can_cancel_drop() and tried == scene
}

test "case 1: a tap is cancelled at once, and the wool closes up again" {
  var scene = Scene(6)
  expect refuses_to_cancel(scene)
  touch_and_settle(edit scene, 24, 1)
  expect counts(scene) == (9, 0) and tally(scene) == (28_670, 234, 200)
  corner = scene.chart.id_at(32, 0)
  expect scene.cloth.offset(corner).length() > 0.2
  cancel(edit scene)
  expect counts(scene) == (0, 0) and tally(scene) == whole_tally
  settle(edit scene)
  expect scene.swatch == Scene(6).swatch and scene.cloth.offset(corner).length() < 0.02
}

test "case 2: an earlier drop's rungs stay, and stay counted" {
  var scene = Scene(6)
  for row in [24, 10] { touch_and_settle(edit scene, row, 1) }
  expect counts(scene) == (23, 0) and tally(scene) == (28_306, 598, 200)
  cancel(edit scene)
  expect counts(scene) == (9, 0) and tally(scene) == (28_670, 234, 200)
  expect ladder.lowest_rungs(scene.swatch) == [scene.chart.id_at(24, 1)]
}

test "case 3: a cable's ladders are one drop, and the needle stays" {
  var scene = Scene(6)
  choose(edit scene, 20, 3)
  press(edit scene, :drop_cable)
  b = choose(edit scene, 12, 3)
  press(edit scene, :drop_cable)
  expect counts(scene) == (110, 0)
  cancel(edit scene)
  expect counts(scene) == (52, 0) and tally(scene) == (27_608, 1_296, 200)
  expect scene.needle.chosen == b and repair.in_the_way(scene.swatch, [b]).size == 58
}

test "case 4: stitches that were pulled elsewhere stay pulled" {
  var scene = Scene(6)
  touch_and_settle(edit scene, 24, 1)
  press(edit scene, :pull_stitch, times: 5)
  expect counts(scene) == (14, 0)
  cancel(edit scene)
  expect counts(scene) == (5, 0) and tally(scene) == (28_780, 0, 324)
}

test "case 5: the hook may mend another ladder, but not the drop's own" {
  var scene = Scene(6)
  touch_and_settle(edit scene, 24, 1)
  touch_and_settle(edit scene, 20, 32)
  expect counts(scene) == (22, 0)
  touch_and_settle(edit scene, 28, 1)
  cancel(edit scene)
  expect counts(scene) == (9, 0) and tally(scene) == whole_tally
  touch_and_settle(edit scene, 24, 1)
  press(edit scene, :mend)
  expect counts(scene) == (18, 0) and refuses_to_cancel(scene)
}

test "case 6: a running ladder stops, and a tap with nothing to drop isn't a drop" {
  var scene = Scene(6)
  touch(edit scene, 1, 1)
  scene.advance(0.5, Holds {})
  expect 0 < scene.swatch.undone < 32
  cancel(edit scene)
  scene.advance(3.0, Holds {})
  expect counts(scene) == (0, 0) and tally(scene) == whole_tally
  touch_and_settle(edit scene, 1, 1)
  expect counts(scene) == (32, 0)
  touch_and_settle(edit scene, 0, 1)
  cancel(edit scene)
  expect counts(scene) == (0, 0)
}

test "it's too late from the first stitch that the hook mends, in any of a cable's ladders" {
  var scene = Scene(6)
  choose(edit scene, 20, 3)
  press(edit scene, :drop_cable)
  touch(edit scene, 20, 3)
  while scene.swatch.yarn.in_ladders == 1_296 {
    expect scene.can_cancel_drop()
    scene.advance(0.01, Holds {})
  }

  expect refuses_to_cancel(scene)
}

test "a second tap in the way of a running ladder, or on its cast-on, is no new drop" {
  var scene = Scene(6)
  for row in [1, each(0, 1, 10)] {
    touch(edit scene, row, 1)
    scene.advance(0.3, Holds {})
  }

  scene.advance(each(0.0, 2.0), Holds {})
  cancel(edit scene)
  scene.advance(2.0, Holds {})
  expect scene.swatch == Scene(6).swatch
}

test "an earlier ladder that was still running goes on to its own end" {
  var scene = Scene(6)
  touch(edit scene, 16, 1)
  scene.advance(0.2, Holds {})
  touch(edit scene, 4, each(1, 32))
  scene.advance(each(0.0, 0.2, 0.8, 2.0), Holds {})
  cancel(edit scene)
  scene.advance(2.0, Holds {})
  expect counts(scene) == (17, 0)
  expect ladder.lowest_rungs(scene.swatch) == [scene.chart.id_at(16, 1)]
}

test "a ladder that a stretch has run further can't be cancelled, but one that held can" {
  var scene = Scene(6)
  touch_and_settle(edit scene, 24, 1)
  press(edit scene, :stretch)
  expect counts(scene) == (32, 0) and refuses_to_cancel(scene)
  touch_and_settle(edit scene, 1, 32)
  press(edit scene, :stretch)
  cancel(edit scene)
  expect counts(scene) == (32, 0) and tally(scene) == (28_072, 832, 200)
}

test "a rung that's been pulled out stays out and counted, unless it's knitted back first" {
  var scene = Scene(6)
  touch_and_settle(edit scene, 24, 1)
  press(edit scene, :pull_row)
  var knitted_back = copy scene
  cancel(edit scene)
  expect counts(scene) == (34, 0) and tally(scene) == (28_064, 0, 1_040)

  press(edit knitted_back, :knit_back)
  cancel(edit knitted_back)
  expect counts(knitted_back) == (33, 0) and tally(knitted_back) == whole_tally
}

test "a drop that's been pulled right out leaves nothing to cancel" {
  var scene = Scene(6)
  touch_and_settle(edit scene, 31, 1)
  press(edit scene, :pull_row, times: 2)
  expect refuses_to_cancel(scene)
  press(edit scene, :knit_back)
  expect counts(scene) == (68, 0) and refuses_to_cancel(scene)
}

test "a rung that was only knitted back over the ladder is left for the hook" {
  var scene = Scene(6)
  press(edit scene, :pull_row)
  touch_and_settle(edit scene, 24, 1)
  press(edit scene, :knit_back)
  cancel(edit scene)
  expect counts(scene) == (34, 0) and tally(scene) == (28_878, 26, 200)
}

test "a drop that let a mistake be fixed can't be cancelled, until that's crossed back" {
  var scene = Scene(6, has_mistakes: true)
  for command in [Command.show_wrong, :drop_cable, :recross] { press(edit scene, command) }
  expect scene.swatch.wrong.size == 2 and refuses_to_cancel(scene)
  press(edit scene, :recross)
  cancel(edit scene)
  expect scene.swatch == Scene(6, has_mistakes: true).swatch
}

test "nor can the last of the four taps that freed a crossing" {
  var scene = Scene(6)
  for column in 3..7 { touch_and_settle(edit scene, 20, column) }
  choose(edit scene, 20, 3)
  press(edit scene, :recross)
  expect counts(scene) == (52, 1) and refuses_to_cancel(scene)
}

test "a crossing that an earlier drop freed keeps its new twist, even over the same ladders" {
  var scene = Scene(6)
  for row in [20, 12] {
    choose(edit scene, row, 3)
    press(edit scene, :drop_cable)
  }

  choose(edit scene, 20, 3)
  press(edit scene, :recross)
  cancel(edit scene)
  expect counts(scene) == (52, 1) and tally(scene) == (27_608, 1_296, 200)
}

// Tries to cancel in each frame of a stretch. Returns whether each try was accepted, with the count
// three seconds later.
fn endings_of_cancels(take scene: Scene, holds: Holds) -> Set<(Bool, Int)> {
  var endings = Set<(Bool, Int)>()
  for _ in 0..75 {
    var tried = copy scene
    is_accepted = tried.can_cancel_drop()
    tried.cancel_drop()
    tried.advance(3.0, holds)
    expect (tried.swatch == Scene(6).swatch) == is_accepted and not tried.is_busy()
    endings.add((is_accepted, tried.swatch.undone))
    scene.advance(1.0 / 60.0, holds)
  }

  endings
}

test "a ladder to the cast-on stays cancelled, at any moment of a stretch" {
  set_time_limit(2m)
  var scene = Scene(6)
  touch_and_settle(edit scene, 1, 1)
  expect counts(scene) == (32, 0)
  scene.stretch()
  expect endings_of_cancels(scene, Holds {}) == Set.of([(true, 0)])
}

test "and while a hand stretches the wool by its foot" {
  set_time_limit(2m)
  var scene = Scene(6), hands = Hands()
  touch_and_settle(edit scene, 1, 1)
  place = place_of(scene, 2, 0)
  hands.press(scene, 1, place)
  hands.move(1, place - Vector { x: 4.0 })
  expect endings_of_cancels(scene, hands.holds(scene.layout)) == Set.of([(true, 0)])
}

test "and straight after a tap on the cast-on under it" {
  var scene = Scene(6)
  touch_and_settle(edit scene, 1, 1)
  touch(edit scene, 0, 1)
  cancel(edit scene)
  settle(edit scene)
  expect counts(scene) == (0, 0) and tally(scene) == whole_tally
}

test "a shorter ladder is either cancelled for good, or has been run further and is refused" {
  set_time_limit(2m)
  var scene = Scene(6)
  touch_and_settle(edit scene, 24, 1)
  expect counts(scene) == (9, 0)
  scene.stretch()
  expect endings_of_cancels(scene, Holds {}) == Set.of([(true, 0), (false, 32)])
}

test "the stretch carries on after a cancel, and runs another ladder" {
  var scene = Scene(6)
  touch_and_settle(edit scene, 24, 32)
  touch_and_settle(edit scene, 1, 1)
  expect counts(scene) == (41, 0)
  scene.stretch()
  scene.advance(0.5, Holds {})
  cancel(edit scene)
  settle(edit scene)
  expect counts(scene) == (32, 0) and tally(scene) == (28_072, 832, 200)
  expect ladder.lowest_rungs(scene.swatch) == [scene.chart.id_at(1, 32)]
}
