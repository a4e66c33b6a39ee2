// How the hook works a ladder back up, in the hand and by itself.
import test_tabs { wait }
import ./handling { Handling }
import ./hands { Hands }
import ./helpers {
  dropped_columns, look_alike, place_of, run_for, settle, tap, touch_and_settle, two_ladders,
}
import ./ladder
import ./page_helpers {
  at_stitch, caption_on, click_at, color_at, counts_on, figures, on_hook, open_table, point_at,
  whole_figures,
}
import ./scene { Scene }
import ./vector { Vector }

// --- In the hand ---

test "by hand, the hook has to start at a ladder's foot, and climbs as far as the hand" {
  var scene = two_ladders(), hands = Hands()
  hands.press(scene, 1, scene.layout.hook)
  hands.move(1, place_of(scene, 26, 7))
  run_for(edit scene, hands, 1.0)
  expect dropped_columns(scene).size == 20 and scene.hook.is_seeking()

  hands.move(1, place_of(scene, 18, 3))
  run_for(edit scene, hands, 0.2)
  hands.move(1, place_of(scene, 26, 1) - Vector { y: 0.38 })
  run_for(edit scene, hands, 2.0)
  expect dropped_columns(scene).filter(column => column != 23) == [7, 7, 7, 7, 7, 7]

  hands.lift(edit scene, 1)
  run_for(edit scene, hands, 3.0)
  expect dropped_columns(scene).size == 11 and not scene.is_moving()
}

// The far end of the hook's handle, while it lies below the swatch.
const on_hook_end = Vector { x: 5.0, y: 15.8 }

test "the hook is dragged to a ladder's foot and up it" with test_tabs {
  set_time_limit(2m)
  tab = open_table()
  click_at(tab, at_stitch(16, 1))
  wait(1.5s)
  expect color_at(tab, on_hook_end).a == 255
  point_at(tab, on_hook)
  tab.pointer_down()
  point_at(tab, at_stitch(23, 16))
  wait(500ms)
  expect color_at(tab, on_hook_end).a == 0
  expect caption_on(tab) == "Catch the ringed loop at the foot of a ladder."

  // The ladder has pushed its own foot a little to the left.
  foot = at_stitch(16, 1, right: -0.2)
  ring = color_at(tab, foot + Vector { y: 1.0 })
  expect ring.g > ring.r + 40

  point_at(tab, foot + Vector { y: 0.3 })
  wait(300ms)
  point_at(tab, at_stitch(21, 1, right: -0.2, down: -0.4))
  wait(1s)
  tab.pointer_up()

  // Rows 16 to 21 are below the hand, which leaves 11 of the 17 rungs.
  expect figures(tab) == ["28,618 mm", "286 mm", "200 mm", "29,104 mm"]
  tab.click("Mend ladders")
  expect tab.is_visible("Stop mending")
  wait(1.5s)
  expect figures(tab) == whole_figures
  expect tab.is_disabled("Mend ladders")
}

// --- By itself ---

test "a tap on a rung mends that ladder alone, and a tap on the hook mends the rest" {
  var scene = two_ladders()
  tap(edit scene, place_of(scene, 31, 7))
  run_for(edit scene, Hands(), 2.0)
  expect dropped_columns(scene) == [23, 23, 23, 23, 23]
  tap(edit scene, scene.layout.hook)
  run_for(edit scene, Hands(), 4.0)
  expect look_alike(scene.swatch, Scene(6).swatch) and scene.swatch.undone == 20
  expect not scene.is_moving()
}

test "mending can be stopped part way, too late to cancel, and then finished" with test_tabs {
  set_time_limit(2m)
  tab = open_table()
  click_at(tab, at_stitch(1, 1))
  wait(2s)
  laddered = figures(tab)
  expect counts_on(tab) == ["0", "32"]
  tab.click("Mend ladders")
  wait(1s)
  tab.click("Stop mending")
  stopped = figures(tab)
  expect stopped != laddered and stopped != whole_figures
  wait(2s)
  expect figures(tab) == stopped and tab.is_disabled("Cancel last drop")

  tab.click("Mend ladders")
  wait(2s)
  expect counts_on(tab) == ["0", "32"] and figures(tab) == whole_figures
}

test "the hook catches a ladder that's still running" {
  var scene = Scene(1)
  scene.touch(40)
  scene.advance(0.1, Handling {})
  scene.mend_all()
  settle(edit scene)
  expect scene.swatch.yarn.in_ladders == 0
}

test "dropping a stitch under the hook calls it off that ladder" {
  var scene = Scene(6)
  touch_and_settle(edit scene, 10, 1)
  scene.mend_all()
  for _ in 0..5 { scene.advance(0.1, Handling {}) }
  touch_and_settle(edit scene, 3, 1)
  expect scene.swatch.yarn.in_ladders == 30 * 26
}

test "the hook gives up on a ladder that's pulled out from under it" {
  var scene = two_ladders()
  scene.mend_all()
  scene.wind(:out(34 * 10))
  run_for(edit scene, Hands(), 15.0)
  expect scene.swatch.yarn.in_ladders == 0 and not scene.is_moving()
}
