fn wait(edit scene: Scene, hands: Hands, seconds: F64) {
  for _ in 0..(seconds * 20.0).to_int_clamped() { scene.advance(0.05, hands.grips()) }
}

fn width(scene: Scene) -> F64 {
  xs = List.filled_by(scene.swatch.attached, id => scene.cloth.place(id).x)
  (xs.max() else 0.0) - (xs.min() else 0.0)
}

test "two hands stretch the swatch further than one, and it springs back unharmed" {
  var scene = Scene(6), hands = Hands()
  at_rest = width(scene)
  hands.press(scene, 1, Vector { x: 14.0 })
  hands.move(1, Vector { x: 20.0 })
  wait(edit scene, hands, 1.5)
  with_one = width(scene)
  expect with_one > at_rest + 3.0

  hands.press(scene, 2, Vector { x: -13.0 })
  hands.move(2, Vector { x: -20.0 })
  wait(edit scene, hands, 1.5)
  expect width(scene) > with_one + 3.0

  hands.lift(1)
  hands.lift(2)
  wait(edit scene, hands, 3.0)
  expect width(scene).is_near(at_rest, 0.02) and not scene.is_moving()
  expect scene.swatch.yarn.loose() == 200
}

test "a press on the bare table holds nothing" {
  var hands = Hands()
  hands.press(Scene(6), 1, Vector { x: -17.5 })
  expect hands.is_empty()
}

test "ten fingers shaking the swatch can't blow its springs up" {
  var scene = Scene(6), hands = Hands()
  for finger in 0..10 { hands.press(scene, finger, Vector { x: F64(finger) * 0.2 }) }
  for shake in 0..40 {
    for finger in 0..10 {
      hands.move(finger, Vector.at_angle(F64(shake * 3 + finger / 8)) * 5000.0)
    }

    scene.advance(0.1, hands.grips())
    for id in 0..scene.swatch.attached { expect scene.cloth.offset(id).length() < 40.0 }
  }
}
