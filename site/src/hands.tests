import random
import ./helpers { Finger, dropped_columns, look_alike, place_of, run_for, tally, tap, whole_tally }

test "a drag that comes back to its start isn't a tap, and nor is a canceled press" {
  var scene = Scene(6), hands = Hands()
  hands.press(scene, 1, Vector {})
  hands.move(1, Vector { x: 2.0 })
  hands.move(1, Vector {})
  hands.lift(edit scene, 1)
  hands.press(scene, 2, Vector {})
  hands.cancel(2)
  hands.lift(edit scene, 2)
  run_for(edit scene, hands, 1.0)
  expect dropped_columns(scene).is_empty()
}

test "a press on the bare table holds nothing" {
  var hands = Hands()
  hands.press(Scene(6), 1, Vector { x: -17.5 })
  expect hands.is_empty()
}

test "a tap on the ring pulls one stitch, and a second tap pulls another" {
  var scene = Scene(6)
  for _ in 0..2 { tap(edit scene, scene.layout.ring) }
  run_for(edit scene, Hands(), 1.0)
  expect scene.swatch.attached == 34 * 33 - 2
  expect scene.swatch.yarn.in_heap == 200 + 24 + 26
}

fn pulled_in_a_second(distance: F64) -> Int {
  var scene = Scene(6), hands = Hands()
  hands.press(scene, 1, scene.layout.ring)
  hands.move(1, scene.layout.ring + Vector { x: distance })
  run_for(edit scene, hands, 1.0)
  34 * 33 - scene.swatch.attached
}

test "the further the end is pulled, the faster the stitches go" {
  expect [0.8, 3.0, 9.0].map(pulled_in_a_second) == [0, 6, 60]
}

test "taking hold of the end stops the knitting, and letting go stops the pulling" {
  var scene = Scene(6), hands = Hands()
  scene.wind(:out(900))
  run_for(edit scene, hands, 6.0)
  scene.wind(:back)
  hands.press(scene, 1, scene.layout.heap)
  hands.move(1, scene.layout.heap + Vector { x: 3.0 })
  run_for(edit scene, hands, 1.0)
  hands.lift(edit scene, 1)
  left = scene.swatch.attached
  run_for(edit scene, hands, 3.0)
  expect left < 900 and scene.swatch.attached == left and not scene.is_moving()
}

test "asking for a row twice pulls two, and finishes one that was begun" {
  var scene = Scene(6)
  scene.pull_stitch()
  scene.pull_row()
  scene.pull_row()
  run_for(edit scene, Hands(), 3.0)
  expect scene.swatch.attached == 34 * 31
}

// Swatch 6 with a ladder of 15 rungs down the left plait, and one of 5 down a purl.
fn laddered() -> Scene {
  var scene = Scene(6)
  tap(edit scene, place_of(scene, 18, 3))
  tap(edit scene, place_of(scene, 28, 23))
  run_for(edit scene, Hands(), 2.0)
  scene
}

test "a tap on a rung mends that ladder alone, and a tap on the hook mends the rest" {
  var scene = laddered()
  tap(edit scene, place_of(scene, 31, 7))
  run_for(edit scene, Hands(), 2.0)
  expect dropped_columns(scene) == [23, 23, 23, 23, 23]
  tap(edit scene, scene.layout.hook)
  run_for(edit scene, Hands(), 4.0)
  expect look_alike(scene.swatch, Scene(6).swatch) and scene.swatch.undone == 20
  expect not scene.is_moving()
}

test "by hand, the hook has to start at a ladder's foot, and climbs as far as the hand" {
  var scene = laddered(), hands = Hands()
  hands.press(scene, 1, scene.layout.hook)
  hands.move(1, place_of(scene, 26, 7))
  run_for(edit scene, hands, 1.0)
  expect dropped_columns(scene).size == 20 and scene.hook.is_seeking()

  hands.move(1, place_of(scene, 18, 3))
  run_for(edit scene, hands, 0.2)
  hands.move(1, place_of(scene, 26, 1) - Vector { y: 0.38 })
  run_for(edit scene, hands, 2.0)
  expect dropped_columns(scene).filter(column => column != 23) == [7, 7, 7, 7, 7, 7]

  hands.lift(edit scene, 1)
  run_for(edit scene, hands, 3.0)
  expect dropped_columns(scene).size == 11 and not scene.is_moving()
}

test "the hook gives up on a ladder that's pulled out from under it" {
  var scene = laddered()
  scene.mend_all()
  scene.wind(:out(34 * 10))
  run_for(edit scene, Hands(), 15.0)
  expect scene.swatch.yarn.in_ladders == 0 and not scene.is_moving()
}

test "a finger that holds the swatch while another stretches it drops nothing" {
  var scene = Scene(6), hands = Hands()
  plait = place_of(scene, 16, 28)
  hands.press(scene, 1, place_of(scene, 10, 1))
  hands.press(scene, 2, plait)
  hands.move(2, plait + Vector { x: 6.0 })
  run_for(edit scene, hands, 1.0)
  for finger in each([1, 2], [2, 1]) {
    hands.lift(edit scene, finger)
    run_for(edit scene, hands, 0.8)
  }

  run_for(edit scene, hands, 3.0)
  expect scene.swatch == Scene(6).swatch

  // Two fingers that both keep still have both tapped.
  hands.press(scene, 1, place_of(scene, 24, 1))
  hands.press(scene, 2, place_of(scene, 20, 32))
  for finger in [1, 2] { hands.lift(edit scene, finger) }
  run_for(edit scene, hands, 2.0)
  expect scene.swatch.undone == 22 and tally(scene) == (28_332, 572, 200)
}

test "nor does one that holds it while another draws the hook" {
  var scene = Scene(6), hands = Hands()
  tap(edit scene, place_of(scene, 24, 32))
  run_for(edit scene, hands, 2.0)
  expect scene.swatch.undone == 9
  hands.press(scene, 1, place_of(scene, 10, 1))
  hands.press(scene, 2, scene.layout.hook)
  for row in [24, 32] {
    hands.move(2, place_of(scene, row, 32) - Vector { y: 0.5 })
    run_for(edit scene, hands, 1.0)
  }

  for finger in each([1, 2], [2, 1]) { hands.lift(edit scene, finger) }
  run_for(edit scene, hands, 2.0)
  expect scene.swatch.undone == 9 and tally(scene) == whole_tally
}

type Motion = tremble | drag | lift | interruption

// Each finger comes down on a thing of its own, or on the bare table, whenever it isn't down.
test "a still finger taps as it would alone, unless another dragged something while it was down" (
  motions: List<(Finger, Motion)>,
  luck: u16,
) {
  set_time_limit(2m)
  var scene = laddered(), hands = Hands()
  bare = Vector { x: -19.0 }
  var places = [
    place_of(scene, 10, 1), place_of(scene, 10, 32), place_of(scene, 30, 23), scene.layout.ring,
    scene.layout.hook, scene.layout.needle, bare,
  ]
  var rng = random.new(luck)
  rng.shuffle(edit places)
  crossing = place_of(scene, 12, 28)

  // These say when each finger came down, and the last moment at which each was dragging.
  var down_since = Map<Finger, Int>(), dragged_until = [-1; 3], dragging = Set<Finger>()
  for now, (finger, motion) in motions {
    place = places[finger]
    if not down_since.has(finger) {
      hands.press(scene, finger, place)
      down_since[finger] = now
    }

    if motion == :drag and place != bare { dragging.add(finger) }
    for other in dragging { dragged_until[other] = now }
    match motion {
      :tremble => if not dragging.has(finger) { hands.move(finger, place + Vector { x: 0.5 }) }
      :drag => hands.move(finger, crossing)
      :interruption => hands.cancel(finger)
      :lift => {
        var lifted = copy scene, expected = copy scene
        hands.lift(edit lifted, finger)
        if dragging.has(finger) and place == scene.layout.needle {
          expected.choose(scene.swatch.fabric.crossing_of(scene.chart.id_at(12, 28)))
        } else if dragged_until.all(moment => moment < down_since[finger]) {
          tap(edit expected, place)
        }

        is_as_expected = lifted == expected
        expect is_as_expected
      }
    }

    if motion is :lift | :interruption {
      _ = down_since.swap_remove(finger)
      _ = dragging.swap_remove(finger)
    }
  }
}
