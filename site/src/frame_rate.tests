// The frame rate decides how often the table is seen, and never what happens on it.
import test_tabs { wait }
import ./change { Change }
import ./cloth { Grip }
import ./commands { Command }
import ./design { Seed }
import ./handling { Handling }
import ./hands { Hands }
import ./helpers { settle, touch }
import ./page_helpers { at_stitch, click_at, figures, open_table }
import ./scene { Frames, Scene, ShortSession, Step, take_step, without_clock }
import ./vector { Vector }

// Gives each step 0.3 s, in frames of these lengths, and then lets go. Returns all that happened.
fn play_session(seed: Seed, steps: [Step], frames: [F64]) -> (List<Change>, Scene) {
  var scene = Scene(seed), hands = Hands(), changes = List<Change>()

  // A ladder's running is what depends most on timing, so every session has one.
  Command.drop.run(edit scene, 0)
  for step in steps {
    take_step(edit scene, edit hands, step)
    for seconds in frames {
      changes.append(scene.advance(seconds, hands.handling(scene.layout)))
    }
  }

  for seconds in frames { changes.append(scene.advance(seconds, Handling {})) }
  (changes, without_clock(scene))
}

test "a session goes just the same way at 60 frames a second as at any other rate, even or not" (
  seed: Seed,
  steps: ShortSession,
  rates: (Frames, Frames, Frames),
) {
  set_time_limit(2m)
  uneven = [rates.0, rates.1, rates.2].flat_map(frames => List.filled(frames, 0.1 / F64(frames)))
  (changes, scene) = play_session(seed, steps, uneven)
  (changes_at_60, scene_at_60) = play_session(seed, steps, List.filled(18, 1.0 / 60.0))
  expect changes == changes_at_60
  expect scene == scene_at_60
}

test "one stretch runs a ladder equally far at every frame rate" {
  frames_a_second = each(10, 15, 60, 144, 500)
  var scene = Scene(6)
  touch(edit scene, 24, 1)
  settle(edit scene, frames_a_second: frames_a_second)
  expect scene.swatch.yarn.in_ladders == 9 * 26
  scene.start_stretch()
  settle(edit scene, frames_a_second: frames_a_second)
  expect scene.swatch.yarn.in_ladders == 32 * 26
}

// Column 1 of row 24 has 9 purls down to it, and 32 down to the cast-on.
test "a stretch runs a ladder as far on a slow screen as on a fast one" with test_tabs {
  set_time_limit(2m)
  tab = open_table(frames_a_second: each(10, 60, 120))
  click_at(tab, at_stitch(24, 1))
  wait(1s)
  expect figures(tab)[1] == "{9 * 26} mm"
  tab.click("Stretch it")
  wait(1.5s)
  expect figures(tab)[1] == "{32 * 26} mm"
}

test "a table at rest is left just as it is, however many more frames come" {
  var scene = Scene(6)
  Command.drop.run(edit scene, 0)
  settle(edit scene)
  at_rest = without_clock(scene)
  scene.advance(0.1, Handling {})
  expect without_clock(scene) == at_rest
}

test "wool that was held quite still springs back, even if a frame is too short for a tick" {
  var scene = Scene(6)
  handling = Handling { grips: [Grip { id: 500, offset: Vector { x: 4.0 } }] }
  for _ in 0..40 { scene.advance(0.1, handling) }
  expect not scene.cloth.is_moving()
  settle(edit scene, frames_a_second: 1000)
  expect scene.cloth.offset(500).length() < 0.02
}
