// How the wool stretches, and which stretches make a ladder run.
import math
import test_tabs { css, wait }
import ./design { Design, Seed }
import ./hands { Hands }
import ./helpers { dropped_columns, place_of, run_for, tap, touch }
import ./ladder
import ./page_helpers { at_stitch, caption_on, has_wool_at, open_table, past_right_edge, point_at }
import ./scene { Scene }
import ./vector { Vector }

// --- The springs ---

fn width(scene: Scene) -> F64 {
  xs = List.filled_by(scene.swatch.attached, id => scene.cloth.place(id).x)
  (xs.max() else 0.0) - (xs.min() else 0.0)
}

test "two hands stretch the swatch further than one, and it springs back unharmed" {
  var scene = Scene(6), hands = Hands()
  at_rest = width(scene)
  hands.press(scene, 1, Vector { x: 14.0 })
  hands.move(1, Vector { x: 20.0 })
  run_for(edit scene, hands, 1.5)
  with_one = width(scene)
  expect with_one > at_rest + 3.0

  hands.press(scene, 2, Vector { x: -13.0 })
  hands.move(2, Vector { x: -20.0 })
  run_for(edit scene, hands, 1.5)
  expect width(scene) > with_one + 3.0

  hands.lift(edit scene, 1)
  hands.lift(edit scene, 2)
  run_for(edit scene, hands, 3.0)
  expect width(scene).is_near(at_rest, 0.02) and not scene.is_moving()
  expect scene.swatch.yarn.loose() == 200
}

test "ten fingers shaking the swatch can't blow its springs up" {
  var scene = Scene(6), hands = Hands()
  for finger in 0..10 { hands.press(scene, finger, Vector { x: F64(finger) * 0.2 }) }
  for shake in 0..40 {
    for finger in 0..10 {
      hands.move(finger, Vector.at_angle(F64(shake * 3 + finger / 8)) * 5000.0)
    }

    scene.advance(0.1, hands.handling(scene.layout))
    for id in 0..scene.swatch.attached { expect scene.cloth.offset(id).length() < 40.0 }
  }
}

test "the swatch stretches, and springs back" with test_tabs {
  tab = open_table()
  expect not has_wool_at(tab, past_right_edge)
  point_at(tab, at_stitch(16, 31))
  tab.pointer_down()
  point_at(tab, at_stitch(16, 31, right: 10.0))
  wait(1s)
  expect has_wool_at(tab, past_right_edge)
  tab.pointer_up()
  wait(2s)
  expect not has_wool_at(tab, past_right_edge)
}

// --- A stretch runs a ladder ---

test "stretching across a ladder makes it run, and holding still doesn't" {
  var scene = Scene(6), hands = Hands()
  tap(edit scene, place_of(scene, 28, 23))
  run_for(edit scene, hands, 1.0)
  edge = place_of(scene, 22, 32)
  hands.press(scene, 1, edge)
  run_for(edit scene, hands, 1.0)
  expect dropped_columns(scene).size == 5

  hands.move(1, edge + Vector { x: 8.0 })
  run_for(edit scene, hands, 3.0)
  expect dropped_columns(scene).size > 12 and dropped_columns(scene).all(column => column == 23)
}

test "stretching the whole swatch runs any ladder further" {
  seed: Seed = each(2, 4, 6, 7, 11)
  column: Size = each(0, 2, 5, 11, 13)
  var scene = Scene(seed)
  touch(edit scene, 20, column)
  run_for(edit scene, Hands(), 1.0)
  expect dropped_columns(scene).size == 13
  scene.start_stretch()
  run_for(edit scene, Hands(), 1.5)
  expect dropped_columns(scene).size > 15
}

// Swatch 6 with the left plait's columns 3 to 6 dropped to row 12, which is 4 ladders of 21 rungs.
// They gape so wide that the wool round them lies well away from where it was knitted.
fn laddered_cable() -> Scene {
  var scene = Scene(6)
  for column in 3..=6 { touch(edit scene, 12, column) }
  run_for(edit scene, Hands(), 4.0)
  expect dropped_columns(scene).size == 84 and not scene.is_moving()
  scene
}

test "stretching the whole swatch runs a laddered cable down to the cast-on" {
  var scene = laddered_cable()
  scene.start_stretch()
  run_for(edit scene, Hands(), 1.5)
  expect dropped_columns(scene).size == 4 * 32
}

fn rungs_after_drag(take scene: Scene, row: Size, column: Size, by: Vector) -> Int {
  var hands = Hands()
  hands.press(scene, 1, place_of(scene, row, column))
  hands.move(1, place_of(scene, row, column) + by)
  run_for(edit scene, hands, 1.0)
  dropped_columns(scene).size
}

test "a laddered cable runs when it's stretched, but not when it's squeezed or tugged from afar" {
  scene = laddered_cable()
  expect rungs_after_drag(scene, 14, 0, Vector { x: -3.0 }) > 100
  expect rungs_after_drag(scene, 14, 0, Vector { x: 2.0 }) == 84
  expect rungs_after_drag(scene, 5, 32, Vector { x: 3.0 }) == 84
  expect rungs_after_drag(scene, 5, 32, Vector { x: -3.0 }) == 84
  expect rungs_after_drag(scene, 2, 32, Vector { y: 2.0 }) == 84
}

test "the buttons drop a stitch, and stretch its ladder further" with test_tabs {
  tab = open_table()
  tab.click("Drop a stitch")
  wait(1.5s)
  expect caption_on(tab).ends_with("in 1 ladder. Stretch a ladder to make it run.")
  before = tab.texts(css(".in-ladders dd"))
  tab.click("Stretch it")
  wait(1s)
  expect has_wool_at(tab, past_right_edge + Vector { x: 0.5 })
    and tab.texts(css(".in-ladders dd")) != before
}

// --- A resting hand, or a tug from afar, runs none ---

test "a slow tap beside a laddered cable drops its own 5 stitches and no others" {
  var scene = laddered_cable(), hands = Hands()
  hands.press(scene, 1, place_of(scene, 28, 0))
  run_for(edit scene, hands, 0.1)
  hands.lift(edit scene, 1)
  run_for(edit scene, hands, 3.0)
  expect dropped_columns(scene).size == 89
}

test "fingers that rest or tremble anywhere on a laddered cable don't make it run" {
  at_rest = laddered_cable()
  for tremble in [0.0, -0.5] {
    for column in [0, 2, 4, 8, 33] {
      var scene = copy at_rest, hands = Hands()
      for row in [11, 22, 32] {
        hands.press(scene, row, place_of(scene, row, column))
        hands.move(row, place_of(scene, row, column) + Vector { x: tremble })
      }

      run_for(edit scene, hands, 0.5)
      expect hands.handling(scene.layout).grips.size == 3 and scene.swatch == at_rest.swatch
    }
  }
}

test "a stretch on the far side leaves a ladder alone" {
  var scene = Scene(6), hands = Hands()
  tap(edit scene, place_of(scene, 20, 1))
  run_for(edit scene, hands, 1.0)
  hands.press(scene, 1, place_of(scene, 5, 32))
  hands.move(1, place_of(scene, 5, 32) + Vector { x: 3.0 })
  run_for(edit scene, hands, 2.0)
  expect dropped_columns(scene).size == 13
}

test "a finger that was down before a cable was laddered can't run it with a tug from afar" {
  var scene = Scene(6), hands = Hands()
  corner = place_of(scene, 5, 32)
  hands.press(scene, 1, corner)
  for column in 3..=6 { touch(edit scene, 12, column) }
  run_for(edit scene, hands, 4.0)
  hands.move(1, corner + Vector { x: 3.0 })
  run_for(edit scene, hands, 2.0)
  expect dropped_columns(scene).size == 84
}

test "a tug from afar while a cable's ladders are still on their way takes them no further" {
  var scene = Scene(6)
  for column in 3..=6 { touch(edit scene, 12, column) }
  run_for(edit scene, Hands(), 0.5)
  expect rungs_after_drag(scene, 5, 32, Vector { x: 2.0 }) == 84
}

type LeftColumn = Int where 0 <= it <= 4
type UpperRow = Int where 10 <= it <= 32
type Width = Int where 1 <= it <= 4

// What can be done to the left of any swatch, and so change the strain there with no stretch.
type Deed = ladder(UpperRow, LeftColumn, Width) | mend | pull_row | pause
type Deeds = List<Deed> where 1 <= it.size <= 4

// Each deed has half a second. Just before one of them, a hand presses the bottom right corner and
// draws it out.
test "whenever it begins, a small tug at the far corner drops nothing that a tap didn't ask for" (
  seed: Seed,
  deeds: Deeds,
  luck: u8,
  degrees: u16,
) {
  set_time_limit(2m)
  var scene = Scene(seed), hands = Hands(), asked_for = Set<Size>()
  chart = Design(seed).chart()
  for at, deed in deeds + [Deed.pause, :pause] {
    if at == Int(luck) % (deeds.size + 1) {
      corner = scene.cloth.place(chart.id_at(2, chart.width() - 1))
      hands.press(scene, 1, corner)
      hands.move(1, corner + Vector.at_angle(F64(degrees) * math.pi / 180.0) * 2.0)
    }

    match deed {
      :ladder(row, from, width) => for column in from..from + width {
        for id in ladder.path_to(scene.swatch, chart.id_at(row, column)) { asked_for.add(id) }
        touch(edit scene, row, column)
      }
      :mend => scene.mend_all()
      :pull_row => scene.pull_row()
      :pause => {}
    }

    for change in scene.advance(0.5, hands.handling(scene.layout)) {
      if change.kind != :dropped { continue }
      expect asked_for.has(change.id)
      _ = asked_for.swap_remove(change.id)
    }
  }
}
