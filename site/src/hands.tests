// Which presses are taps, with one finger or several.
import random
import test_tabs { css, wait }
import ./helpers {
  Finger, dropped_columns, place_of, run_for, tally, tap, two_ladders, whole_tally,
}
import ./page_helpers {
  at_stitch, click_at, counts_on, figures, finger_down, finger_move, open_on_phone, open_table,
  point_at, swatch_middle, whole_figures,
}

// --- One finger ---

test "a drag that comes back to its start isn't a tap, and nor is an interrupted press" {
  var scene = Scene(6), hands = Hands()
  hands.press(scene, 1, Vector {})
  hands.move(1, Vector { x: 2.0 })
  hands.move(1, Vector {})
  hands.lift(edit scene, 1)
  hands.press(scene, 2, Vector {})
  hands.interrupt(2)
  hands.lift(edit scene, 2)
  run_for(edit scene, hands, 1.0)
  expect dropped_columns(scene).is_empty()
}

test "a press on the bare table holds nothing" {
  var hands = Hands()
  hands.press(Scene(6), 1, Vector { x: -17.5 })
  expect hands.is_empty()
}

test "only the mouse's left button drops a stitch" with test_tabs {
  tab = open_table()
  point_at(tab, at_stitch(24, 1))
  tab.right_click(css("canvas"))
  wait(1s)
  expect counts_on(tab) == ["0", "0"] and figures(tab) == whole_figures
  click_at(tab, at_stitch(24, 1))
  wait(1s)
  expect counts_on(tab) == ["0", "9"]
  expect figures(tab) == ["28,670 mm", "234 mm", "200 mm", "29,104 mm"]
}

test "on a phone it fits, a tap drops a stitch, and an interrupted touch doesn't" with test_tabs {
  tab = open_on_phone()
  expect not tab.overflows_horizontally(css("html"))
  finger_down(tab, swatch_middle)
  tab.cancel_touch()
  finger_down(tab, at_stitch(16, 1))
  tab.finger_up()
  wait(1.5s)
  expect figures(tab)[1] == "442 mm"
}

// --- Several fingers ---

test "a finger that steadies the swatch while another stretches it drops nothing" {
  var scene = Scene(6), hands = Hands()
  plait = place_of(scene, 16, 28)
  hands.press(scene, 1, place_of(scene, 10, 1))
  hands.press(scene, 2, plait)
  hands.move(2, plait + Vector { x: 6.0 })
  run_for(edit scene, hands, 1.0)
  for finger in each([1, 2], [2, 1]) {
    hands.lift(edit scene, finger)
    run_for(edit scene, hands, 0.8)
  }

  run_for(edit scene, hands, 3.0)
  expect scene.swatch == Scene(6).swatch

  // Two fingers that both keep still have both tapped.
  hands.press(scene, 1, place_of(scene, 24, 1))
  hands.press(scene, 2, place_of(scene, 20, 32))
  for finger in [1, 2] { hands.lift(edit scene, finger) }
  run_for(edit scene, hands, 2.0)
  expect scene.swatch.undone == 22 and tally(scene) == (28_332, 572, 200)
}

test "a finger that steadies the swatch while another draws the hook drops nothing" {
  var scene = Scene(6), hands = Hands()
  tap(edit scene, place_of(scene, 24, 32))
  run_for(edit scene, hands, 2.0)
  expect scene.swatch.undone == 9
  hands.press(scene, 1, place_of(scene, 10, 1))
  hands.press(scene, 2, scene.layout.hook)
  for row in [24, 32] {
    hands.move(2, place_of(scene, row, 32) - Vector { y: 0.5 })
    run_for(edit scene, hands, 1.0)
  }

  for finger in each([1, 2], [2, 1]) { hands.lift(edit scene, finger) }
  run_for(edit scene, hands, 2.0)
  expect scene.swatch.undone == 9 and tally(scene) == whole_tally
}

test "on a phone, a finger that steadies the swatch while another stretches it hasn't tapped"
    with test_tabs {
  set_time_limit(2m)
  tab = open_on_phone()
  finger_down(tab, at_stitch(10, 1))
  finger_down(tab, at_stitch(16, 28), finger: 2)
  finger_move(tab, at_stitch(16, 28, right: 6.0), finger: 2)
  wait(1s)
  for finger in each([1, 2], [2, 1]) { tab.finger_up(finger: finger) }
  wait(2s)
  expect counts_on(tab) == ["0", "0"] and figures(tab) == whole_figures

  finger_down(tab, at_stitch(24, 1))
  finger_down(tab, at_stitch(20, 32), finger: 2)
  for finger in [1, 2] { tab.finger_up(finger: finger) }
  wait(1s)
  expect counts_on(tab) == ["0", "22"] and figures(tab)[..3] == ["28,332 mm", "572 mm", "200 mm"]
}

test "one finger steadies the swatch while another pulls, until the phone is turned"
    with test_tabs {
  on_upright_ring = Vector { x: 9.0, y: -18.0 }
  tab = open_on_phone()
  finger_down(tab, at_stitch(9, 16))
  finger_down(tab, on_upright_ring, finger: 2)
  tab.finger_move(css("canvas"), 180.0, 40.0, finger: 2)
  wait(1s)
  tab.resize(740, 360)
  wait(300ms)
  pulled = figures(tab)
  expect pulled[2] != "200 mm"
  wait(1s)
  tab.finger_up()
  tab.finger_up(finger: 2)
  wait(500ms)
  expect figures(tab) == pulled
}

type Motion = tremble | drag | lift | interruption

// Each finger comes down on a thing of its own, or on the bare table, whenever it isn't down.
test "a still finger taps as it would alone, unless another dragged something while it was down" (
  motions: List<(Finger, Motion)>,
  luck: u16,
) {
  set_time_limit(2m)
  var scene = two_ladders(), hands = Hands()
  bare = Vector { x: -19.0 }
  var places = [
    place_of(scene, 10, 1), place_of(scene, 10, 32), place_of(scene, 30, 23), scene.layout.ring,
    scene.layout.hook, scene.layout.needle, bare,
  ]
  var rng = random.new(luck)
  rng.shuffle(edit places)
  crossing = place_of(scene, 12, 28)

  // These say when each finger came down, and the last moment at which each was dragging.
  var down_since = Map<Finger, Int>(), dragged_until = [-1; 3], dragging = Set<Finger>()
  for now, (finger, motion) in motions {
    place = places[finger]
    if not down_since.has(finger) {
      hands.press(scene, finger, place)
      down_since[finger] = now
    }

    if motion == :drag and place != bare { dragging.add(finger) }
    for other in dragging { dragged_until[other] = now }
    match motion {
      :tremble => if not dragging.has(finger) { hands.move(finger, place + Vector { x: 0.5 }) }
      :drag => hands.move(finger, crossing)
      :interruption => hands.interrupt(finger)
      :lift => {
        var lifted = copy scene, expected = copy scene
        hands.lift(edit lifted, finger)
        if dragging.has(finger) and place == scene.layout.needle {
          expected.choose(scene.swatch.fabric.crossing_of(scene.chart.id_at(12, 28)))
        } else if dragged_until.all(moment => moment < down_since[finger]) {
          tap(edit expected, place)
        }

        is_as_expected = lifted == expected
        expect is_as_expected
      }
    }

    if motion is :lift | :interruption {
      _ = down_since.swap_remove(finger)
      _ = dragging.swap_remove(finger)
    }
  }
}
